import random

// `scale` is from 0.6 to 1.2, and `phase` is a number of seconds by which to offset an animation.
pub data Speck { key number: Int, x: Int, y: Int, scale: F64, phase: F64 }

pub fn Speck.placement(self) -> Text { "translate({@x} {@y}) scale({@scale})" }

// Strews things over a box, the same way each time. The farthest come first, as a painter needs.
pub fn scatter(
  count: Size,
  x: Int = 0,
  y: Int = 0,
  width: Int = 1000,
  height: Int = 800,
) -> List<Speck> {
  var rng = random.new(count + x + y), specks = List<Speck>()
  for number in 0..count {
    specks.push(Speck {
      number,
      x: x + (number * width + rng.below(width)) / count,
      y: y + rng.below(height),
      scale: F64(rng.between(60, 120)) / 100.0,
      phase: F64(rng.between(-90, 0)) / 10.0,
    })
  }

  specks.sorted_by(speck => speck.y)
}
