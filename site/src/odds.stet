// The two strengths that decide a revolt, as the banner and the fall show them.
import ./play
import ./rules/domains { House }
import ./rules/factions { faction_strength, throne_strength }

pub view Odds(house: House) {
  <span class="odds">
    "Their {faction_strength(play.world, house)} against your {throne_strength(play.world)}."
  </span>
}
