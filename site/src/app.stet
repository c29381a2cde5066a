import widgets/tooltips
import ./altar { Altar }
import ./court { Court }
import ./stage { Stage }

view Page() {
  <main class="game dark">
    <Stage/>
    <aside class="panel">
      <Altar/>
      <Court/>
    </aside>
    <tooltips.Tooltips/>
  </main>
}
