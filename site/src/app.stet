import widgets/tooltips
import ./altar { Altar }
import ./court { Court }
import ./landscape { Landscape }
import ./masthead { Masthead }
import ./play
import ./revolt { Revolt }
import ./tree { Tree }

view Page() {
  <main class="game dark">
    <div class="stage">
      <Landscape present={play.family.domains()}/>
      <Masthead/>
      <Tree key={play.game.past.size}/>
      <Revolt/>
    </div>
    <aside class="panel">
      <Altar/>
      <Court/>
    </aside>
    <tooltips.Tooltips/>
  </main>
}
