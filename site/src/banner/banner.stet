// The banner of a siege: who's at the gates, and what will come of it.
import icons { Icon }
import ../odds { Odds }
import ../play
import ../rules/domains { Domain, House }
import ../rules/factions { faction_domains }
import ../rules/words { listed }
import ./answers { Answers }

// What the banner says will happen if the ruler does nothing more.
data Tidings {
  countdown: Text,
  lost_by_yielding: List<Domain> = [],
  names_the_steward: Bool = false,
  is_steward_short: Bool = false,
}

fn tidings_of_siege(house: House, seconds_left: Int) -> Tidings {
  match play.stewardship {
    :stands_by => tidings_of_fall(seconds_left)
    :cannot_pay_in_time => Tidings {
      ..tidings_of_fall(seconds_left),
      names_the_steward: true,
      is_steward_short: true,
    }
    :feasts_in(seconds) => tidings_of_feast(house, seconds)
  }
}

fn tidings_of_fall(seconds: Int) -> Tidings {
  kept = play.outlook.kept_by_waiting().size.with_noun("domain", "domains")
  Tidings {
    countdown: "You fall in {seconds}s, keeping {kept}.",
    lost_by_yielding: play.outlook.lost_by_yielding(),
  }
}

fn tidings_of_feast(house: House, seconds: Int) -> Tidings {
  held = faction_domains(play.world, house).size.with_noun("domain", "domains")
  Tidings {
    countdown: "The steward will feast them in {seconds}s. Opening the gates now would keep {held}.",
    names_the_steward: true,
  }
}

pub view Banner(house: House, seconds_left: Int) {
  live tidings = tidings_of_siege(house, seconds_left)
  live has_caution = not @tidings.lost_by_yielding.is_empty()

  <div class="tremor"></div>
  <div class="siege" class.stewarded={@tidings.names_the_steward}>
    <Icon name={icons.swords}/>
    <p class="tidings">
      <strong role="alert">"The {house.faction} is at your gates"</strong>
      <Odds house={house}/>
      <span role="timer">" {@tidings.countdown}"</span>
      if @tidings.is_steward_short {
        <span class="shortfall">" The steward can't pay for a feast in time."</span>
      }
    </p>
    if @has_caution {
      <p id="gates-caution">
        "Opening the gates now would lose {listed(@tidings.lost_by_yielding)}, which waiting would keep."
      </p>
    }
    <Answers house={house} caution_id={if @has_caution { "gates-caution" } else { none }}/>
  </div>
}
