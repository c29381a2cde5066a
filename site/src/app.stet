import widgets/dialog
import widgets/toasts
import widgets/tooltips
import ./altar { Altar }
import ./books { Books }
import ./edicts { Edicts }
import ./play
import ./stage { Stage }

// Starting over erases everything, so it's never done without asking.
claim before play.start_over() { dialog.confirm returned true }

// Nothing is saved except by the function that tells the player when a save is set aside.
claim never uses Storage.set except [play.change]

view Page() {
  <main class="game dark">
    <Stage/>
    <aside class="panel">
      <Altar/>
      if play.game.offers_decrees() { <Edicts/> }
      <Books/>
    </aside>
    <dialog.ConfirmDialog/>
    <toasts.ToastList/>
    <tooltips.Tooltips/>
  </main>
}
