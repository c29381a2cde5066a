// What the views read of the game in progress. They change it through moves.stet.
import ./rules/decrees { Stewardship }
import ./rules/forecast { Outlook }
import ./save

pub live game = save.game
pub live reign = @game.reign
pub live world = @reign.world
pub live family = @world.family
pub live outlook = Outlook(@reign)
pub live stewardship: Stewardship = @game.decrees.map(it => it.stewardship(@reign)) else :stands_by

// This changes whenever another age begins, in any window. The number of ages isn't enough, since
// starting over may leave that as it was.
pub live era = "{@game.past.size}.{@beginnings}"

var beginnings = 0

// A reign's seconds only go up, so they come back to 0 only when another reign begins, whichever
// window began it. The task runs once each time that its condition turns true.
task count_beginnings {
  run while @world.now == 0

  @beginnings += 1
}
