// The title, who reigns, and the hoard of creative force.
import ./moves
import ./play
import ./rules/economy { income, stir_yield }
import ./rules/words { age_name, amount }

pub view Masthead() {
  <header>
    <hgroup>
      <h1>"Children of Chaos"</h1>
      <p id="age">"{age_name(play.game.past.size)} · You are {play.reign.ruler}"</p>
    </hgroup>
    <div class="hoard">
      <p>
        <strong id="force">{amount(play.reign.force)}</strong>
        <span id="income">"force · +{amount(income(play.world))} a second"</span>
      </p>
      <Void/>
    </div>
  </header>
}

view Void() {
  <button
    class="plain void"
    aria-label="Stir the void"
    data-tip="Stir the void for {amount(stir_yield(play.world))} force"
    on.click={moves.stir()}
  >
    <svg viewBox="-30 -30 60 60" aria-hidden="true">
      for arm in 0..5 {
        <path transform="rotate({arm * 72})" d="M3 0C12 -2 15 10 7 17S-10 24 -17 18"/>
      }
      <circle r="3"/>
    </svg>
  </button>
}
