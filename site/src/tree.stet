// The family tree.
import icons { Icon }
import extra/zoomable { Zoom, Zoomable }
import ./betrothal
import ./face { Face }
import ./play
import ./rules/domains { Domain }
import ./rules/factions { is_in_faction, mood }
import ./rules/family { Deity, DeityId }
import ./rules/layout { Layout, Spot, lay_out, name_size }
import ./rules/words { listed }
import ./sigils { sigil }

pub view Tree() {
  var zoom = Zoom()
  live frame = lay_out(play.family)
  live name_room = @frame.name_room(play.family.members.map(caption))

  // Even the deepest family can be enlarged until its names fit a phone.
  live most_zoom = max(4.0, F64(@frame.width) / 300.0)

  <div class="tree">
    <Zoomable label="The family tree" fills={true} zoom={edit @zoom} most={@most_zoom}>
      // A small family isn't blown up to fill the stage, since it would hide the landscape.
      <svg
        class="family"
        viewBox="{-@frame.width / 2} 0 {@frame.width} {@frame.height}"
        preserveAspectRatio="xMidYMin"
        style.max-width="{@frame.width + 200}px"
        style.--width="{@frame.width}px"
        style.--height="{@frame.height}px"
        style.--zoom={@zoom.scale}
        style.--usual-size={name_size}
        style.--room={@name_room}
      >
        for id, deity in play.family.members key id {
          parents = deity.parents else continue
          child = @frame.spots[id]
          <path
            class="descent house-{deity.house().name}"
            class.traced={betrothal.chosen.has(id)}
            class.faded={not betrothal.chosen.is_empty() and not betrothal.chosen.has(id)}
            d="{descent(@frame.spots[parents.first], child)}{descent(@frame.spots[parents.second], child)}"
          />
        }
        for id in betrothal.chosen { <LinesToChildren parent={id} spots={@frame.spots}/> }
        for id, deity in play.family.members key id {
          <Member id={id} deity={deity} spot={@frame.spots[id]}/>
        }
        <Callouts frame={@frame}/>
      </svg>
    </Zoomable>
  </div>
}

// A curve from under a parent's name to the top of its child's head.
fn descent(parent: Spot, child: Spot) -> Text {
  (top, bottom) = (parent.y + 36, child.y - 20)
  bend = min((bottom - top) * 3 / 4, 60)
  "M{parent.x} {top}C{parent.x} {top + bend} {child.x} {bottom - bend} {child.x} {bottom}"
}

// A child's own path leads to both of its parents, so the half that's wanted is drawn over it.
view LinesToChildren(parent: DeityId, spots: [Spot]) {
  for id, child in play.family.members key id {
    if child.parents is some(parents) and (parents.first == parent or parents.second == parent) {
      <path
        class="descent traced to-child house-{child.house().name}"
        d={descent(spots[parent], spots[id])}
      />
    }
  }
}

// A ring of flames, behind each of the besiegers.
const blaze = "M0 -41L7 -30L20 -37L20 -24L35 -27L28 -13L42 -9L30 0L40 11L26 13L29 27L15 22L0 30L-15 22L-29 27L-26 13L-40 11L-30 0L-42 -9L-28 -13L-35 -27L-20 -24L-20 -37L-7 -30Z"

view Member(id: DeityId, deity: Deity, spot: Spot) {
  live is_besieger =
    play.reign.standing.challenger() is some(house) and is_in_faction(play.world, id, house)

  <g
    class="deity house-{deity.house().name}"
    style.translate="{spot.x}px {spot.y}px"
    class.promising={betrothal.is_promising(id)}
    role="button"
    tabindex="0"
    aria-pressed={betrothal.chosen.has(id)}
    aria-label={deity.name}
    aria-description={if @is_besieger { "At your gates" } else { none }}
    data-tip="Born to {listed(deity.domains)}"
    on.click={betrothal.toggle(id)}
    // Choosing someone and quickly letting them go isn't a wish to zoom. Fingers still reach the
    // frame, since a pinch may start on anyone.
    on.pointerdown={if not event.touch { event.stop_propagation() }}
    on.keydown.enter={betrothal.toggle(id)}
    on.keydown.space.prevent={betrothal.toggle(id)}
  >
    if @is_besieger { <path class="blaze" d={blaze}/> }
    <circle class="aura" r="39"/>
    <g class="figure">
      <Face name={deity.name} house={deity.house()} mood={mood(play.world, id)}/>
      for place, domain in deity.domains key place {
        <Badge domain={domain} place={place} is_held={play.world.holder(domain) == id}/>
      }
      <Name deity={deity} class="name"/>
    </g>
  </g>
}

fn is_ruler(deity: Deity) -> Bool { deity.name == play.reign.ruler and deity.parents is none }

fn caption(deity: Deity) -> Text {
  if is_ruler(deity) { "{deity.name} (you)" } else { deity.name }
}

view Name(deity: Deity, ...text) {
  <text class.ruler={is_ruler(deity)} y="23.5" dy="0.73em" ...>{caption(deity)}</text>
}

// The chosen deities' names, in front of everyone, for when the others don't fit. tree.css decides
// that, and keeps these two in the frame and off each other.
view Callouts(frame: Layout) {
  live from_the_top = betrothal.chosen.sorted_by(id => frame.spots[id].y)

  for id in @from_the_top {
    (spot, upper) = (frame.spots[id], frame.spots[@from_the_top[0]])
    <g class="callout" aria-hidden="true" style.translate="{spot.x}px {spot.y}px">
      <Name
        deity={play.family.members[id]}
        class={if spot == upper { "upper" } else { "lower" }}
        style.--x="{spot.x}px"
        style.--across={(spot.x - upper.x).abs()}
        style.--down="{spot.y - upper.y}px"
      />
    </g>
  }
}

// The calling is large and on the left, and the other domains are on the right.
table badge_placement(place: Int) -> Str {
  0    => "translate(-27 10) scale(1.25)"
  1    => "translate(25 13)"
  else => "translate(30 -3)"
}

view Badge(domain: Domain, place: Int, is_held: Bool) {
  <g
    class="sigil house-{domain.house.name}"
    class.held={is_held}
    transform={badge_placement(place)}
  >
    <circle r="8"/>
    <Icon name={sigil(domain)} x="-5.5" y="-5.5" width="11" height="11"/>
  </g>
}
