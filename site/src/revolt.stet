// The warning of a siege, and the fall that follows it.
import icons { Icon }
import widgets/dialog
import ./face { Portrait }
import ./play
import ./rules/domains { Domain, House }
import ./rules/economy { feast_price, heirloom_factor }
import ./rules/factions { faction_domains, faction_strength, leader, throne_strength }
import ./rules/words { age_name, amount, listed }
import ./sigils { NamedSigil }

pub view Revolt() {
  match play.reign.standing {
    :secure => {}
    :besieged(house, seconds_left) => <Siege house={house} seconds_left={seconds_left}/>
    :deposed(house) => <Fall house={house}/>
  }
}

view Odds(house: House) {
  <span class="odds">
    "Their {faction_strength(play.world, house)} against your {throne_strength(play.world)}."
  </span>
}

view Siege(house: House, seconds_left: Int) {
  live kept = play.outlook.kept_by_waiting().size
  live held = faction_domains(play.world, house).size
  live at_risk: List<Domain> = if play.stewardship is :feasts_in(_) {
    []
  } else {
    play.outlook.lost_by_yielding()
  }

  live price = feast_price(play.world)

  <div class="tremor"></div>
  <div class="siege" class.stewarded={play.stewardship != :stands_by}>
    <Icon name={icons.swords}/>
    <p class="tidings">
      <strong role="alert">"The {house.faction} is at your gates"</strong>
      <Odds house={house}/>
      <span role="timer">
        if play.stewardship is :feasts_in(seconds) {
          " The steward will feast them in {seconds}s. Opening the gates now would keep {@held.with_noun("domain", "domains")}."
        } else {
          " You fall in {seconds_left}s, keeping {@kept.with_noun("domain", "domains")}."
        }
      </span>
      if play.stewardship is :cannot_pay_in_time {
        <span class="shortfall">" The steward can't pay for a feast in time."</span>
      }
    </p>
    if not @at_risk.is_empty() {
      <p id="gates-caution">
        "Opening the gates now would lose {listed(@at_risk)}, which waiting would keep."
      </p>
    }
    <div class="answers">
      // Another faction may take their place at once, and a double click mustn't feast it too.
      <button
        disabled={not play.reign.can_pay(@price)}
        on.click={if event.click_count < 2 { play.feast(house) }}
      >
        "Feast them for {amount(@price)}"
      </button>
      <button
        aria-describedby={if @at_risk.is_empty() { none } else { "gates-caution" }}
        on.click={play.open_gates()}
      >
        "Open the gates"
      </button>
    </div>
  </div>
}

// There's no way back to the fallen reign, so Escape does nothing. The focus starts on the heading,
// so that a key that was meant for something else doesn't skip the scene.
view Fall(house: House) {
  live kept = faction_domains(play.world, house)
  live lost =
    play.family.domains().filter(domain => not domain.is_primordial() and not @kept.has(domain))
  live lost_gifts = @lost.filter(domain => play.world.holder(domain) is not none)

  id = leader(play.world, house) else return
  usurper = play.family.members[id].name

  <dialog.AlertDialog class="fall house-{house.name}" aria-label="You are deposed" on.close={}>
    <Portrait name={usurper} house={house} mood={:rebellious}/>
    <p class="ending">"{age_name(play.game.past.size)} ends"</p>
    <h2 tabindex="-1" autofocus>"{usurper} casts down {play.reign.ruler}"</h2>
    <p>"The {house.faction} has taken the throne. "<Odds house={house}/></p>
    <h3>"What they held lives on"</h3>
    if play.world.gifts.is_empty() and play.world.retractions.is_empty() {
      <p>"They held nothing, since you gave them nothing."</p>
    } else if @kept.is_empty() {
      <p>"They held nothing."</p>
    } else {
      <Domains id="kept" domains={@kept}/>
      <p>"Each will pay {heirloom_factor} times its tribute."</p>
    }
    if not @lost.is_empty() {
      <h3>"The void takes back the rest"</h3>
      <Domains id="lost" domains={@lost}/>
    }
    if not @lost_gifts.is_empty() {
      <p>"You gave {listed(@lost_gifts)} to children who were still loyal, or of another house."</p>
    }
    <button class="primary" on.click={play.begin_next_age()}>"Reign as {usurper}"</button>
  </dialog.AlertDialog>
}

view Domains(domains: [Domain], ...ul) {
  <ul ...>
    for domain in domains { <li><NamedSigil domain={domain}/></li> }
  </ul>
}
