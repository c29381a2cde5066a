// Giving domains away to the children of one house, and taking them back.
import widgets/dialog
import ./face { Portrait }
import ./moves
import ./play
import ./rules/chronicle { taking_back }
import ./rules/decrees { Decree }
import ./rules/domains { Domain, House }
import ./rules/factions { faction_strength, might, mood, patience, throne_strength }
import ./rules/family { DeityId }
import ./rules/words { longest_warning, temper, warning_words }
import ./sigils { NamedSigil }

live has_decrees = Decree.all.any(decree => play.game.has_decreed(decree))

// Taking a gift back may switch off the last decree, which mustn't shrink the room and move
// buttons.
live room_for_warning = longest_warning(play.family, play.game.decrees is not none)

pub view GiftDialog(house: House, on.close) {
  var earlier_retractions = play.world.retractions.size

  <dialog.Dialog class="gifts house-{house.name}" aria-label="Gifts" on.close={on.close()}>
    <h2>"Gifts for the {house.label}"</h2>
    <p>
      "A gift keeps a child loyal for {patience} seconds. It costs you half of that domain's tribute, and all of its strength. "
      <strong>"If that child later helps to depose you, the domain lives on."</strong>
    </p>
    <ul class.growing={play.game.has_decreed(:matchmaker)} tabindex="-1" autofocus>
      for id in play.family.children_of(house) { <Heir id={id}/> }
    </ul>
    <div class="sr-only" role="status">
      if play.world.retractions.size > @earlier_retractions
          and play.world.retractions.last() is some(latest) {
        {taking_back(play.family, latest.gift)}
      }
    </div>
    <footer>
      <span id="balance">
        "You {throne_strength(play.world)} · The {house.faction} {faction_strength(play.world, house)}"
      </span>
      if play.reign.standing is :besieged(besiegers, seconds_left) {
        <span class="siege-news">
          if play.stewardship is :feasts_in(seconds) {
            "The steward will feast the {besiegers.faction} in {seconds}s"
          } else {
            "The {besiegers.faction} strikes in {seconds_left}s"
          }
        </span>
      }
      <button on.click={on.close()}>"Done"</button>
    </footer>
  </dialog.Dialog>
}

view Heir(id: DeityId) {
  deity = play.family.members.get(id) else return

  <li>
    <Portrait name={deity.name} house={deity.house()} mood={mood(play.world, id)}/>
    <div class="who"><strong>{deity.name}</strong><small>{temper(play.world, id)}</small></div>
    <div class="offers">
      for domain in deity.domains {
        if not domain.is_primordial() { <Offer domain={domain} id={id} name={deity.name}/> }
      }
    </div>
  </li>
}

// It keeps its place once it's spent, so that a double click can't land on another gift. For the
// same reason it keeps room for the longest warning, unless it can never be made again.
view Offer(domain: Domain, id: DeityId, name: Str) {
  var needs_room = play.world.can_give(domain, id) or play.world.can_take_back(domain)
  live is_open = play.world.can_give(domain, id)
  live warning = if @is_open { play.outlook.warning(domain, id) } else { none }
  live warning_id: HtmlName = "warning-{domain.name}-{id}"
  live holding: Text? = match play.world.holder(domain) {
    some(holder) if holder == id => "holds it"
    some(holder) => "held by {play.family.members[holder].name}"
    none => none
  }

  // The row gets the focus when "Take back" goes, so that a second Enter can't give the domain
  // away.
  <div class="prospect" tabindex="-1" data-room={if @needs_room { @room_for_warning } else { "" }}>
    <button
      class="offer"
      class.held={play.world.holder(domain) == id}
      aria-label="Give {domain.label} to {name}"
      aria-description={@holding}
      aria-describedby={if @warning is none { none } else { @warning_id }}
      disabled={not @is_open}
      on.click={moves.give(domain, id)}
    >
      <NamedSigil domain={domain}/>
      <small>{@holding else "give · {might(domain)} strength"}</small>
    </button>
    if play.world.holder(domain) == id { <TakeBack domain={domain} name={name}/> }
    if @warning is some(warning) {
      <p class="gift-warning">
        <span id={@warning_id}>{warning_words(warning, @has_decrees)}</span>
      </p>
    }
  </div>
}

view TakeBack(domain: Domain, name: Str) {
  live is_allowed = play.world.can_take_back(domain)
  live limit: Text = if @is_allowed { "only once a reign" } else { "already taken back once" }

  <button
    class="take-back"
    aria-label="Take back {domain.label} from {name}"
    aria-description={@limit}
    disabled={not @is_allowed}
    on.click={moves.take_back(domain)}
  >
    "Take back"<small>{@limit}</small>
  </button>
}
