// Paper lanterns and plum blossom, before a full moon over the water.
import math { pi }
import random { Rng }
import ../edges { center, top }
import ../geometry { Point, hump }
import ../glass { Hue }
import ../glazing { Tint, bead, glowing, lead, pane }
import ../picture { Picture }
import ./motifs { between, blossom, border, box, curve, ellipse, halo, petal, waves }

const sky: List<Hue> = [:gold, :sky, :sky, :cobalt, :cobalt, :cobalt, :midnight, :violet, :midnight]

pub fn draw(edit picture: Picture, edit rng: Rng) {
  // Half of the windows are mirrored.
  facing = if rng.chance(0.5) { 1.0 } else { -1.0 }
  moon = Point(center.x + facing * 215.0, 175.0)
  halo(edit picture, edit rng, moon, sky)
  pane(edit picture, ellipse(moon, 98.0, 98.0), Tint(:gold, 6.0))
  pane(edit picture, ellipse(moon, 84.0, 84.0), Tint(:pearl, 5.0))
  waves(edit picture, edit rng, 604.0, [:teal, :sky, :cobalt])
  branch(edit picture, edit rng, Point(center.x - facing * 500.0, 170.0), facing)

  var hues: List<Hue> = [:orange, :rose, :amber, :lime]
  rng.shuffle(edit hues)
  spots = [(-385.0, 325.0, 76.0), (-255.0, 505.0, 66.0), (225.0, 455.0, 88.0), (398.0, 305.0, 66.0)]
  for number, (x, y, radius) in spots {
    middle = Point(center.x + facing * x, y + between(edit rng, -22.0, 22.0))
    lantern(edit picture, middle, radius, between(edit rng, 0.8, 1.15), hues[number])
  }

  middle = Point(center.x - facing * 60.0, between(edit rng, 300.0, 340.0))
  lantern(edit picture, middle, 168.0, 0.84, :ruby)
  border(edit picture, [:ruby, :amber], :jade)
}

fn lantern(edit picture: Picture, middle: Point, radius: F64, tallness: F64, hue: Hue) {
  half_height = radius * tallness
  lead(edit picture, [Point(middle.x, F64(top)), middle], radius: 3.0)
  tassel(edit picture, Point(middle.x, middle.y + half_height + 0.16 * radius), radius)

  // Each rib is a narrower ellipse, laid over the last.
  for width in [1.0, 0.8, 0.52] {
    pane(edit picture, ellipse(middle, radius * width, half_height), glowing(hue, middle, radius))
  }

  flame = if hue == :ruby { Hue.orange } else { Hue.gold }
  pane(edit picture, ellipse(middle, radius * 0.19, half_height), glowing(flame, middle, radius))

  for y in [middle.y - half_height, middle.y + half_height] {
    for half in [0.4 * radius, 0.16 * radius] {
      cap = box(Point(middle.x - half, y - 0.1 * radius), Point(middle.x + half, y + 0.1 * radius))
      pane(edit picture, cap, Tint(:gold))
    }
  }
}

fn tassel(edit picture: Picture, knot: Point, size: F64) {
  for (spread, hue) in [(-0.24, Hue.amber), (0.24, Hue.amber), (0.0, Hue.ruby)] {
    pane(
      edit picture,
      petal(knot, pi / 2.0 + spread, 0.85 * size, 0.1 * size, lean: 2.2),
      Tint(hue),
    )
  }

  bead(edit picture, knot, 0.075 * size, :jade)
}

fn branch(edit picture: Picture, edit rng: Rng, root: Point, facing: F64) {
  twig = curve(
    12,
    share => Point(root.x + facing * 400.0 * share, root.y - 65.0 * share - 26.0 * hump(share)),
  )
  lead(edit picture, twig, radius: 5.0)
  for joint in 1..twig.size by 2 {
    at = twig[joint]
    pane(edit picture, petal(at, between(edit rng, 0.6, 2.5), 74.0, 13.0), Tint(:jade, 4.5))
    middle = Point(at.x, at.y + between(edit rng, -22.0, 18.0))
    hue = if joint % 3 == 0 { Hue.pearl } else { Hue.rose }
    blossom(edit picture, middle, between(edit rng, 27.0, 38.0), 5, hue)
  }
}
