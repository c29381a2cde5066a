// The balance of power: the ruler's strength, and each faction's.
import icons { Icon }
import ./gifts { GiftDialog }
import ./moves
import ./play
import ./rules/counsel { counsel }
import ./rules/domains { House }
import ./rules/economy { feast_price }
import ./rules/factions { faction_domains, faction_strength, rebels, throne_strength }
import ./rules/words { amount, house_news }
import ./sigils { NamedSigil }

// All the bars share one scale, which leaves room past the ruler's mark.
live throne = throne_strength(play.world)

live full_bar =
  max(@throne * 6 / 5, House.all.map(house => faction_strength(play.world, house)).max() else 0)

pub view Court() {
  <ul class="court">
    <li id="throne">
      <h2>
        <span><Icon name={icons.crown}/>" Your strength"</span>
        <span class="strength">{@throne}</span>
      </h2>
      <Bar strength={@throne}/>
      <p id="counsel" class.long={play.game.offers_decrees()}>{counsel(play.game)}</p>
    </li>
    for house in House.all { <Faction house={house}/> }
  </ul>
}

// Rounded down to a tenth.
fn percent_of_bar(strength: Int) -> F64 { (F64(strength) * 1000.0 / F64(@full_bar)).floor() / 10.0 }

view Bar(strength: Int) {
  <div class="bar">
    <div class="fill" style.width="{percent_of_bar(strength)}%"></div>
    <div class="mark" style.left="{percent_of_bar(@throne)}%"></div>
  </div>
}

view Faction(house: House) {
  live strength = faction_strength(play.world, house)
  live held = faction_domains(play.world, house)
  live is_unborn = play.family.children_of(house).is_empty()

  <li
    id="faction-{house.name}"
    class="house-{house.name}"
    class.unborn={@is_unborn}
    class.challenger={play.reign.standing.challenger() == house}
  >
    <h2><span>"The {house.faction}"</span><span class="strength">{@strength}</span></h2>
    <Bar strength={@strength}/>
    <div class="dealings">
      <p class="news">{house_news(play.world, house)}</p>
      if not @is_unborn { <Favors house={house}/> }
    </div>
    if not @held.is_empty() {
      <p class="holdings">
        <span>"Holds now"</span>
        for domain in @held { <NamedSigil domain={domain}/> }
      </p>
    }
  </li>
}

view Favors(house: House) {
  var is_giving = false
  live price = feast_price(play.world)

  <button
    class="small feast"
    aria-label="Feast the {house.label}"
    data-tip="Wins back all of this house's rebels, for a while"
    disabled={rebels(play.world, house).is_empty() or not play.reign.can_pay(@price)}
    on.click={moves.feast(house)}
  >
    <Icon name={icons.wine}/>"Feast {amount(@price)}"
  </button>
  <button class="small" aria-label="Gifts for the {house.label}" on.click={@is_giving = true}>
    <Icon name={icons.gift}/>"Gifts"
  </button>
  if @is_giving and not play.reign.is_over() {
    <GiftDialog house={house} on.close={@is_giving = false}/>
  }
}
