// Where the heir house is chosen, and its decrees are switched on and off.
import icons { Icon }
import ./moves
import ./play
import ./rules/decrees { Decree, stewards_margin }
import ./rules/domains { House }

table title(decree: Decree) -> Str {
  :matchmaker => "Matchmaker"
  :almoner    => "Almoner"
  :steward    => "Steward"
}

fn duty(decree: Decree) -> Text {
  match decree {
    :matchmaker =>
      "In peace, pays for a marriage whenever you can, following your house's omens first."
    :almoner => "In peace, gives each of your domains to your house's youngest child who was born to it, and heeds no warnings."
    :steward => "Feasts besiegers in their last {stewards_margin} seconds if you can pay, unless they're your house and would keep all that its children hold."
  }
}

// The summary says which are on, so that it can be left closed.
pub view DecreeStrip() {
  live house = play.game.decrees?.house
  live in_force = Decree.all.filter(decree => play.game.has_decreed(decree))

  <details class="decrees">
    <summary>
      <strong><Icon name={icons.stamp}/>"Decrees "</strong>
      <span id="in-force">
        if @house is some(house) {
          <span class="house-{house.name}">"{house.label}: "</span>
          if @in_force.is_empty() { "all off" } else { "{@in_force.map(title).join(", ")} on" }
        } else {
          "Choose an heir house"
        }
      </span>
    </summary>
    // These are buttons, since the arrow keys of a select or a radio group would choose each house
    // on the way, and the almoner's gifts can be taken back only once.
    <div class="houses" role="group" aria-label="Your heir house">
      for choice in House.all {
        <button
          class="small house-{choice.name}"
          aria-pressed={@house == choice}
          on.click={moves.choose_house(choice)}
        >
          {choice.label}
        </button>
      }
    </div>
    for decree in Decree.all {
      <label>
        <input
          type="checkbox"
          role="switch"
          data-allow-double-press=""
          aria-label={title(decree)}
          aria-describedby="duty-{decree.name}"
          disabled={@house is none}
          checked={play.game.has_decreed(decree)}
          on.change={moves.switch_decree(decree, checked)}
        />
        <span><b>"{title(decree)}. "</b><span id="duty-{decree.name}">{duty(decree)}</span></span>
      </label>
    }
  </details>
}
