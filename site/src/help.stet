// How to play, and how to start again.
import widgets/dialog
import ./moves
import ./pause
import ./rules/domains { Domain }
import ./rules/economy { heirloom_factor }
import ./rules/factions { bare_throne, patience, seconds_per_grudge }
import ./rules/reign { siege_seconds }

action ask_to_start_over() {
  skip if running

  detail = "This erases every age, and all that you've discovered."
  if await dialog.confirm(
    "Return to the void?",
    detail: detail,
    accept: "Erase it all",
    is_destructive: true,
  ) {
    await moves.start_over()
    pause.set_paused(false)
  }
}

pub view Help() {
  <button class="ghost small" on.click={pause.set_paused(true)}>"How to play"</button>
  if pause.is_paused {
    <dialog.Dialog class="guide" aria-label="How to play" on.close={pause.set_paused(false)}>
      <h2 tabindex="-1" autofocus>"Make a world of all {Domain.all.size} domains"</h2>
      <dl>
        <dt>"Marry"</dt>
        <dd>
          "Pay for any two deities to marry. You choose their child's calling, which may combine a domain of each, as Sea and Sky make Rain. The calling decides its house. It also inherits each parent's rarest other domain."
        </dd>
        <dt>"Rule"</dt>
        <dd>
          "Each new domain is yours. It pays you tribute, feeds two other domains, and adds to your strength, which starts at {bare_throne}."
        </dd>
        <dt>"Neglect"</dt>
        <dd>
          "A child who has no gift or feast for {patience} seconds joins its house's faction, and then gains 1 strength every {seconds_per_grudge} seconds. A faction that's stronger than you for {siege_seconds} seconds deposes you."
        </dd>
        <dt>"Give"</dt>
        <dd>
          "You can give a child any domain that it was born to, except Earth and Night. When you fall, you go on as the winners' leader, with just the domains that they held. Those pay {heirloom_factor} times as much, and marriages are cheap again. So breed many domains into one house, give generously, and let it win."
        </dd>
        <dt>"Take back"</dt>
        <dd>
          "In the gifts, you can take back each domain once in a reign, for free. The child is then as loyal, or as aggrieved, as if it had never had that gift. Doing so switches the almoner off."
        </dd>
        <dt>"Decree"</dt>
        <dd>
          "Once you have three children, and in every later age, you can choose an heir house and leave free decrees. The matchmaker marries, the almoner gives to that house, and the steward feasts besiegers. They pay what you would, and never open the gates or begin the next age."
        </dd>
        <dt>"Rest"</dt>
        <dd>
          "While you're away, or reading this, the gods sleep, and so do your decrees. The gods bear no new grudges, and pay a quarter of their tribute for up to eight hours."
        </dd>
      </dl>
      <footer>
        <button class="ghost danger" on.click={ask_to_start_over()}>"Start over"</button>
        <button class="primary" on.click={pause.set_paused(false)}>"Wake the gods"</button>
      </footer>
    </dialog.Dialog>
  }
}
