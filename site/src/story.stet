// The whole story, with the latest events first.
import ./play
import ./rules/chronicle { epitaph, passages }
import ./rules/words { age_name }

pub view Story() {
  <article class="story">
    <h2>{age_name(play.game.past.size)}</h2>
    for number, passage in passages(play.world) key number {
      <p>
        if passage.saying is some(saying) { <em>{saying}</em> }
        <span>{passage.event}</span>
      </p>
    }
    <p><span>"Out of the void came Earth and Night, and {play.reign.ruler} reigned."</span></p>
    for number, age in reverse play.game.past key number {
      <h2>{age_name(number)}</h2>
      <p><span>{epitaph(age)}</span></p>
    }
  </article>
}
