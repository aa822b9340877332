// Fireworks over a pagoda by the water.
import math { pi, tau }
import random { Rng }
import ../edges { bottom, center }
import ../geometry { Point, mix }
import ../glass { Hue }
import ../glazing { Tint, bead, glowing, lead, pane, ribbon }
import ../picture { Picture }
import ./motifs { between, border, box, curve, ellipse, halo, petal, waves }

const sky: List<Hue> = [
  :violet, :violet, :violet, :midnight, :midnight, :midnight, :cobalt, :midnight,
]

pub fn draw(edit picture: Picture, edit rng: Rng) {
  // Half of the windows are mirrored.
  facing = if rng.chance(0.5) { 1.0 } else { -1.0 }
  halo(edit picture, edit rng, Point(center.x - facing * 40.0, 295.0), sky)

  var schemes: List<(Hue, Hue)> = [(:ruby, :gold), (:rose, :sky), (:lime, :gold), (:orange, :pearl)]
  rng.shuffle(edit schemes)
  spots = [
    (-365.0, 185.0, 108.0), (-345.0, 455.0, 112.0), (325.0, 195.0, 124.0), (-40.0, 295.0, 218.0),
  ]
  for number, (x, y, radius) in spots {
    middle = Point(center.x + facing * x, y)
    trail(edit picture, Point(center.x - facing * 170.0, F64(bottom)), middle)
    burst(edit picture, middle, radius, between(edit rng, 0.0, tau), schemes[number])
  }

  for (x, half_width, half_height) in [
    (130.0, 150.0, 95.0), (480.0, 150.0, 150.0), (320.0, 200.0, 110.0),
  ] {
    hill = ellipse(Point(center.x + facing * x, 690.0), half_width, half_height)
    pane(edit picture, hill, Tint(:jade, between(edit rng, 1.0, 4.0)))
  }

  pagoda(edit picture, Point(center.x + facing * 310.0, 606.0))
  waves(edit picture, edit rng, 628.0, [:cobalt, :teal, :gold])
  border(edit picture, [:jade, :amber], :ruby)
}

fn trail(edit picture: Picture, from: Point, to: Point) {
  arc = curve(16, share => Point(mix(from.x, to.x, share * share), mix(from.y, to.y, share)))
  lead(edit picture, arc, radius: 6.0)
  ribbon(edit picture, arc, 2.8, Tint(:amber))
}

fn burst(edit picture: Picture, middle: Point, radius: F64, turn: F64, scheme: (Hue, Hue)) {
  (outer, inner) = scheme
  rays = if radius > 150.0 { 20 } else { 12 }
  step = tau / F64(rays)
  for ray in 0..rays {
    angle = turn + F64(ray) * step
    spark =
      petal(middle.moved(angle, 0.3 * radius), angle, 0.7 * radius, 0.21 * step * radius, lean: 2.8)
    pane(edit picture, spark, glowing(outer, middle.moved(angle, radius), radius))
    bead(edit picture, middle.moved(angle + step / 2.0, 1.02 * radius), 3.0 + 0.022 * radius, inner)
  }

  for ray in 0..rays {
    spark =
      petal(middle, turn + (F64(ray) + 0.5) * step, 0.6 * radius, 0.16 * step * radius, lean: 2.2)
    pane(edit picture, spark, Tint(inner, 5.0))
  }

  bead(edit picture, middle, 0.12 * radius, :pearl)
}

fn pagoda(edit picture: Picture, foot: Point) {
  story = 64.0
  spire = petal(Point(foot.x, foot.y - 3.0 * story + 8.0), -pi / 2.0, 62.0, 10.0, lean: 0.7)
  pane(edit picture, spire, Tint(:gold))
  for level in 0..3 {
    (floor, half) = (foot.y - F64(level) * story, 66.0 - 14.0 * F64(level))
    for (share, hue) in [(1.0, Hue.ruby), (0.62, Hue.gold), (0.2, Hue.orange)] {
      wall = box(Point(foot.x - share * half, floor - 44.0), Point(foot.x + share * half, floor))
      pane(edit picture, wall, Tint(hue))
    }

    for side in [-1.0, 1.0] {
      roof(edit picture, Point(foot.x, floor - 36.0), side * (half + 48.0))
    }
  }
}

// Half of a roof, which sweeps down from its ridge and turns up at the tip.
fn roof(edit picture: Picture, eave: Point, span: F64) {
  below = curve(10, share => Point(eave.x + span * share, eave.y - 24.0 * share.powi(8)))
  above = curve(
    10,
    share => Point(eave.x + span * share, eave.y - 32.0 + 15.0 * (share * share * 2.6).sin()),
  )
  pane(edit picture, below + above.reversed(), Tint(:teal, 4.5 + span.sign()))
}
