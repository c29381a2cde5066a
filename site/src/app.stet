import widgets/dialog
import widgets/toasts
import widgets/tooltips
import ./altar { Altar }
import ./books { Books }
import ./clock
import ./decrees { DecreeStrip }
import ./lock
import ./moves
import ./pause
import ./play
import ./save
import ./stage { Stage }
import ./turns

// Starting over erases everything, so it's never done without asking.
claim before moves.start_over() { dialog.confirm returned true }

// The game is saved only by the function that waits for this window's turn, and tells the player
// when a save is set aside. Of the others, one is given only a sign to save, and two just use the
// browser's lock. What's done while that's held isn't let off.
claim never uses Storage.set except [save.change, turns.leave_sign, lock.is_held, lock.hold]

task follow_the_clock {
  run while pause.is_awake

  await clock.follow()
}

view Page() {
  <main class="game dark">
    <Stage/>
    <aside class="panel">
      <Altar/>
      if play.game.offers_decrees() { <DecreeStrip/> }
      <Books/>
    </aside>
    <dialog.ConfirmDialog/>
    <toasts.ToastList/>
    <tooltips.Tooltips/>
  </main>
}
