// The warning of a siege, and the fall that follows it.
import icons { Icon }
import widgets/dialog
import ./face { Portrait }
import ./moves
import ./play
import ./rules/domains { Domain, House }
import ./rules/economy { feast_price, heirloom_factor }
import ./rules/factions { faction_domains, faction_strength, leader, throne_strength }
import ./rules/reign { siege_seconds }
import ./rules/words { age_name, amount, listed }
import ./sigils { NamedSigil }

pub view Revolt() {
  live challenger = play.reign.standing.challenger()

  // Whose siege is over a second old. The countdown alone can't say, since a move may begin a siege
  // just before it turns, but it's all there is to go by as the page opens.
  var familiar: House? = match play.reign.standing {
    :besieged(house, seconds_left) if seconds_left < siege_seconds => house
    else => none
  }

  task wait_out_the_first_second {
    restart on @challenger

    if @familiar == @challenger { return }
    @familiar = none
    await sleep(1s)
    @familiar = @challenger
  }

  match play.reign.standing {
    :secure => {}
    :besieged(house, seconds_left) => <Siege
      house={house}
      seconds_left={seconds_left}
      is_new={@familiar != house}
    />
    :deposed(house) => <Fall house={house}/>
  }
}

view Odds(house: House) {
  <span class="odds">
    "Their {faction_strength(play.world, house)} against your {throne_strength(play.world)}."
  </span>
}

view Siege(house: House, seconds_left: Int, is_new: Bool) {
  live kept = play.outlook.kept_by_waiting().size
  live held = faction_domains(play.world, house).size
  live at_risk: List<Domain> = if play.stewardship is :feasts_in(_) {
    []
  } else {
    play.outlook.lost_by_yielding()
  }

  live price = feast_price(play.world)

  <div class="tremor"></div>
  <div class="siege" class.stewarded={play.stewardship != :stands_by}>
    <Icon name={icons.swords}/>
    <p class="tidings">
      <strong role="alert">"The {house.faction} is at your gates"</strong>
      <Odds house={house}/>
      <span role="timer">
        if play.stewardship is :feasts_in(seconds) {
          " The steward will feast them in {seconds}s. Opening the gates now would keep {@held.with_noun("domain", "domains")}."
        } else {
          " You fall in {seconds_left}s, keeping {@kept.with_noun("domain", "domains")}."
        }
      </span>
      if play.stewardship is :cannot_pay_in_time {
        <span class="shortfall">" The steward can't pay for a feast in time."</span>
      }
    </p>
    if not @at_risk.is_empty() {
      <p id="gates-caution">
        "Opening the gates now would lose {listed(@at_risk)}, which waiting would keep."
      </p>
    }
    // The second half of a double click that closes a dialog may land here. It's let through to the
    // feast, which must never be missed, and not to the gates.
    <div class="answers">
      <Answer
        is_too_soon={is_new}
        can_pay={play.reign.can_pay(@price)}
        data-allow-double-press=""
        on.choose={moves.feast(house)}
      >
        "Feast them for {amount(@price)}"
      </Answer>
      <Answer
        is_too_soon={is_new}
        aria-describedby={if @at_risk.is_empty() { none } else { "gates-caution" }}
        on.choose={moves.open_gates()}
      >
        "Open the gates"
      </Answer>
    </div>
  </div>
}

// It's never `disabled`, which would take the keyboard's focus from it.
view Answer(is_too_soon: Bool, can_pay: Bool = true, on.choose, children: view(), ...button) {
  live is_available = can_pay and not is_too_soon
  var was_pushed_too_soon = false

  <button
    ...
    aria-disabled={not @is_available}
    on.pointerdown={@was_pushed_too_soon = is_too_soon}
    on.click={
      is_by_pointer = event.click_count > 0
      if @is_available and not (is_by_pointer and @was_pushed_too_soon) { on.choose() }
    }
  >
    children()
  </button>
}

// There's no way back to the fallen reign, so Escape does nothing. The focus starts on the heading,
// so that a key that was meant for something else doesn't skip the scene.
view Fall(house: House) {
  live kept = faction_domains(play.world, house)
  live lost =
    play.family.domains().filter(domain => not domain.is_primordial() and not @kept.has(domain))
  live lost_gifts = @lost.filter(domain => play.world.holder(domain) is not none)

  id = leader(play.world, house) else return
  usurper = play.family.members[id].name

  <dialog.AlertDialog class="fall house-{house.name}" aria-label="You are deposed" on.close={}>
    <Portrait name={usurper} house={house} mood={:rebellious}/>
    <p class="ending">"{age_name(play.game.past.size)} ends"</p>
    <h2 tabindex="-1" autofocus>"{usurper} casts down {play.reign.ruler}"</h2>
    <p>"The {house.faction} has taken the throne. "<Odds house={house}/></p>
    <h3>"What they held lives on"</h3>
    if play.world.gifts.is_empty() and play.world.retractions.is_empty() {
      <p>"They held nothing, since you gave them nothing."</p>
    } else if @kept.is_empty() {
      <p>"They held nothing."</p>
    } else {
      <Domains id="kept" domains={@kept}/>
      <p>"Each will pay {heirloom_factor} times its tribute."</p>
    }
    if not @lost.is_empty() {
      <h3>"The void takes back the rest"</h3>
      <Domains id="lost" domains={@lost}/>
    }
    if not @lost_gifts.is_empty() {
      <p>"You gave {listed(@lost_gifts)} to children who were still loyal, or of another house."</p>
    }
    <button class="primary" on.click={moves.begin_next_age()}>"Reign as {usurper}"</button>
  </dialog.AlertDialog>
}

view Domains(domains: [Domain], ...ul) {
  <ul ...>
    for domain in domains { <li><NamedSigil domain={domain}/></li> }
  </ul>
}
