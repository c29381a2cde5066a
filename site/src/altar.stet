// Where a marriage is arranged and paid for.
import icons { Icon }
import ./betrothal
import ./face { Portrait }
import ./play
import ./rules/domains { Domain, sources }
import ./rules/economy { marriage_price, seconds_to_afford }
import ./rules/factions { mood }
import ./rules/family { Couple, DeityId }
import ./rules/words { amount, duration, listed, parentage }
import ./sigils { NamedSigil }

pub view Altar() {
  <section class="altar" aria-label="Marriage" id="altar" tabindex="-1">
    <div class="couple">
      <Suitor id={betrothal.chosen.get(0)}/>
      <span class="and">"&"</span>
      <Suitor id={betrothal.chosen.get(1)}/>
    </div>
    <div class="prospects">
      if betrothal.couple is some(couple) and betrothal.calling is some(calling) {
        <Callings couple={couple} calling={calling}/>
      } else if betrothal.chosen is [id] {
        <p id="parentage">{parentage(play.family, id)}</p>
        <p>"Now choose a partner. Anyone who shines would bring the world something new."</p>
      } else {
        <Omens/>
      }
    </div>
    <MarryButton/>
  </section>
}

view Suitor(id: DeityId?) {
  if id is some(known) and play.family.members.get(known) is some(deity) {
    <button
      class="plain suitor"
      aria-label="Release {deity.name}"
      on.click={betrothal.toggle(known)}
    >
      <Portrait name={deity.name} house={deity.house()} mood={mood(play.world, known)}/>
      <span><strong>{deity.name}</strong><small>{listed(deity.domains)}</small></span>
    </button>
  } else {
    <div class="suitor">
      <span class="vacancy"></span><small>"Choose a deity in the tree"</small>
    </div>
  }
}

view Omens() {
  live omens = play.family.omens()

  <p>
    if @omens.is_empty() {
      "There are no omens left. Every domain has been born."
    } else {
      "Or follow an omen of something new:"
    }
  </p>
  <div class="choices omens">
    for omen in @omens {
      (one, other) = sources(omen.domain) else continue
      <button class="house-{omen.domain.house.name}" on.click={betrothal.follow(omen)}>
        "{one.label} + {other.label}"
        if omen.calling != omen.domain { <small>" needs an heir first"</small> }
      </button>
    }
  </div>
}

view Callings(couple: Couple, calling: Domain) {
  if not play.family.can_call(couple, calling) { return }
  <p id="birthright">
    "Their child will inherit {listed(play.family.birthright(couple, calling)[1..])}, join the {calling.house.label}, and be the god of:"
  </p>
  <div class="choices callings" role="group" aria-label="The child's calling">
    for choice in betrothal.callings {
      <button
        class="house-{choice.house.name}"
        aria-pressed={choice == calling}
        on.click={betrothal.call_child_to(choice)}
      >
        if not play.game.knows(choice) {
          <Icon name={icons.sparkle}/>
          if sources(choice) is some((one, other)) { "{one.label} + {other.label} = ?" }
        } else {
          <NamedSigil domain={choice}/>
          if not play.family.has(choice) { <small>" anew"</small> }
        }
      </button>
    }
  </div>
}

view MarryButton() {
  live price = marriage_price(play.family)
  live seconds = seconds_to_afford(play.world, play.reign.force, @price)

  <button
    id="marry"
    class="marry"
    style.background-size="{min(play.reign.force * 100 / @price, 100)}% 100%"
    disabled={betrothal.couple is none or not play.reign.can_pay(@price)}
    on.click={
      betrothal.wed()
      Window.focus("altar")
    }
  >
    "Marry them for {amount(@price)}"
    if @seconds > 0 { <small>" in {duration(@seconds)}"</small> }
  </button>
}
