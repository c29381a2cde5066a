import widgets/dialog
import widgets/toasts
import widgets/tooltips
import ./altar { Altar }
import ./books { Books }
import ./clock
import ./edicts { Edicts }
import ./moves
import ./pause
import ./play
import ./save
import ./stage { Stage }
import ./turns

// Starting over erases everything, so it's never done without asking.
claim before moves.start_over() { dialog.confirm returned true }

// The game is saved only by the function that waits for this window's turn, and tells the player
// when a save is set aside. The other two save whose turn it is.
claim never uses Storage.set except [save.change, turns.take_a_turn, turns.ask]

task follow_the_clock {
  run while pause.is_awake

  await clock.follow()
}

view Page() {
  <main class="game dark">
    <Stage/>
    <aside class="panel">
      <Altar/>
      if play.game.offers_decrees() { <Edicts/> }
      <Books/>
    </aside>
    <dialog.ConfirmDialog/>
    <toasts.ToastList/>
    <tooltips.Tooltips/>
  </main>
}
