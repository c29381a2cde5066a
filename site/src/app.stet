import widgets/tooltips
import ./altar { Altar }
import ./court { Court }
import ./masthead { Masthead }
import ./tree { Tree }

view Page() {
  <main class="game dark">
    <div class="stage">
      <Masthead/>
      <Tree/>
    </div>
    <aside class="panel">
      <Altar/>
      <Court/>
    </aside>
    <tooltips.Tooltips/>
  </main>
}
