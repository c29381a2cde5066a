import widgets/tooltips
import ./masthead { Masthead }
import ./tree { Tree }

view Page() {
  <main class="game dark">
    <div class="stage">
      <Masthead/>
      <Tree/>
    </div>
    <tooltips.Tooltips/>
  </main>
}
