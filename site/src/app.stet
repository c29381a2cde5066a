import widgets/tooltips
import ./masthead { Masthead }

view Page() {
  <main class="game dark">
    <div class="stage">
      <Masthead/>
    </div>
    <tooltips.Tooltips/>
  </main>
}
