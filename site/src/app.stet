import widgets/tooltips
import ./altar { Altar }
import ./books { Books }
import ./stage { Stage }

view Page() {
  <main class="game dark">
    <Stage/>
    <aside class="panel">
      <Altar/>
      <Books/>
    </aside>
    <tooltips.Tooltips/>
  </main>
}
