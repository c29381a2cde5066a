// The words that go with the picture.
import ./play
import ./rules/chronicle { birth }

// A strip under the landscape, which tells of the latest birth.
pub view Narrator() {
  live youngest = play.family.members.size - 1

  <div class="narrator" role="status">
    <p key={@youngest}>
      if birth(play.family, @youngest) is some(passage) {
        if passage.saying is some(saying) { <em>{saying}</em> }
        <span>{passage.event}</span>
      } else if play.game.past.is_empty() {
        <em>"Choose Earth, then Night, and pay for their marriage."</em>
      } else {
        <em>"The void closed, and opened again."</em>
        <span>
          "You have kept {play.world.throne_domains().size.with_noun("domain", "domains")}. To keep one again, you must breed an heir to it."
        </span>
      }
    </p>
  </div>
}

// Large words across the sky, for the very beginning and the end.
pub view Proclamation(is_tree_hidden: Bool) {
  if play.game.past.is_empty() and play.family.child_count() == 0 {
    <p class="proclamation">
      "Out of the void came Earth, Night, and a trickle of creative force."
    </p>
  } else if play.family.is_whole() and is_tree_hidden {
    <p class="proclamation finale">
      "The world is whole."
      <small>"It took {(play.game.past.size + 1).with_noun("age", "ages")}."</small>
    </p>
  }
}
