// A small world that the tests share.
import ./family { Couple, Family }
import ./reign { Reign }
import ./world { World }

pub const earth = 0
pub const night = 1
pub const aurel = 2   // Born to Sky, Earth and Night.
pub const thalis = 3  // Born to Sea, Earth and Sky.
pub const nerea = 4   // Born to Rain, Sky and Sea.

pub fn rainy_world() -> World {
  var world = World(Family())
  world.add_child(Couple { first: earth, second: night }, :sky, "Aurel")
  world.add_child(Couple { first: earth, second: aurel }, :sea, "Thalis")
  world.add_child(Couple { first: aurel, second: thalis }, :rain, "Nerea")
  world
}

pub fn let_pass(edit world: World, seconds: Int) {
  for _ in 0..seconds { world.pass_second() }
}

pub fn reign_for(edit reign: Reign, seconds: Int) {
  for _ in 0..seconds { reign.pass_second() }
}
