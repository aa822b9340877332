// Two koi that circle a lotus, among lily pads.
import math { pi, tau }
import random { Rng }
import ../edges { center }
import ../geometry { Point, mix }
import ../glass { Hue }
import ../glazing { Tint, bead, glowing, lead, pane }
import ../picture { Picture }
import ./motifs { between, blossom, border, curve, halo, petal }

const pond: List<Hue> = [:sky, :sky, :teal, :teal, :cobalt, :teal, :cobalt, :cobalt, :midnight]

pub fn draw(edit picture: Picture, edit rng: Rng) {
  halo(edit picture, edit rng, center, pond)
  for number in 0..22 {
    at = center.moved(F64(number) / 22.0 * tau, between(edit rng, 320.0, 470.0))
    bead(edit picture, at, between(edit rng, 6.0, 14.0), :sky)
  }

  for (x, y) in [(110.0, 140.0), (914.0, 150.0), (120.0, 620.0), (905.0, 630.0)] {
    middle = Point(x, y + between(edit rng, -25.0, 25.0))
    lily_pad(edit picture, edit rng, middle, between(edit rng, 88.0, 118.0))
    beside = Point(x + between(edit rng, -20.0, 20.0), mix(middle.y, center.y, 0.42))
    blossom(edit picture, beside, between(edit rng, 40.0, 56.0), 7, :rose)
  }

  blossom(edit picture, center, 78.0, 9, :rose)
  blossom(edit picture, center, 46.0, 6, :pearl)

  nose = between(edit rng, 0.0, tau)
  Koi { nose, skin: :pearl, patch: :ruby, fin: :rose }.draw(edit picture, edit rng)
  Koi { nose: nose + pi, skin: :gold, patch: :orange, fin: :amber }.draw(edit picture, edit rng)
  border(edit picture, [:violet, :gold], :ruby)
}

// One wedge is left out, for the notch.
fn lily_pad(edit picture: Picture, edit rng: Rng, middle: Point, radius: F64) {
  notch = between(edit rng, 0.0, tau)
  for wedge in 0..8 {
    rim = curve(5, share => middle.moved(notch + (F64(wedge) + share) * 0.73, radius))
    hue = if rng.chance(0.3) { Hue.lime } else { Hue.jade }
    pane(edit picture, rim + [middle], Tint(hue, between(edit rng, 2.5, 4.5)))
  }
}

// `nose` is the angle from the middle of the pond to the fish's nose.
data Koi { nose: F64, skin: Hue, patch: Hue, fin: Hue }

const gill = 0.22
const body_sweep = 2.0

// `back` runs from 0 at the nose to 1 at the tail, and `side` from -1 to 1 across the body.
fn Koi.point(self, back: F64, side: F64) -> Point {
  girth = 66.0 * max(0.0, (back.pow(0.62) * pi).sin()).pow(0.8) + 14.0 * back
  center.moved(@nose + back * body_sweep, 196.0 + 58.0 * back + side * girth)
}

// The direction from head to tail.
fn Koi.trailing(self, back: F64) -> F64 { @nose + back * body_sweep + pi / 2.0 }

fn Koi.draw(self, edit picture: Picture, edit rng: Rng) {
  @fan(edit picture, @point(0.95, 0.0), @trailing(1.0) + 0.1, 150.0, 2)
  for side in [-1.0, 1.0] {
    @fan(edit picture, @point(0.24, 0.75 * side), @trailing(0.24) - 0.95 * side, 92.0, 1)
    @fan(edit picture, @point(0.6, 0.7 * side), @trailing(0.6) - 0.7 * side, 60.0, 1)
  }

  pane(edit picture, @outline(1.0), Tint(@patch))
  @scales(edit picture, edit rng)
  pane(edit picture, @outline(gill), glowing(@skin, @point(0.1, 0.0), 90.0))
  crown = petal(@point(0.09, 0.0), @trailing(0.12), 84.0, 25.0)
  pane(edit picture, crown, Tint(@patch, 4.5))
  for side in [-0.72, 0.72] {
    bead(edit picture, @point(0.095, side), 10.0, :pearl)
    lead(edit picture, [@point(0.092, side)], radius: 6.5)
  }
}

// The body, from the nose as far back as `end`.
fn Koi.outline(self, end: F64) -> List<Point> {
  curve(60, share => @point(end * (2.0 * share - 1.0).powi(2), (share - 0.5).sign()))
}

// The scales are laid from the tail, so that each row overlaps the one behind it.
fn Koi.scales(self, edit picture: Picture, edit rng: Rng) {
  mottle = between(edit rng, 0.0, tau)
  for row in reverse 0..11 {
    for column in row % 2..=6 by 2 {
      (back, side) = (gill - 0.06 + 0.066 * F64(row), F64(column) / 3.0 - 1.0)
      outline = curve(10, share => {
        across = side + 0.34 * (share * pi).cos()
        @point(back + 0.12 * (share * pi).sin().abs().sqrt(), across.clamp(-1.0, 1.0))
      })

      hue = if (back * 15.0 + side * 1.5 + mottle).sin() > -0.1 { @patch } else { @skin }
      pane(edit picture, outline, Tint(hue, between(edit rng, 3.6, 5.2)))
    }
  }
}

// A fin with `spread` rays on each side of its middle one. The outer rays are the longest.
fn Koi.fan(self, edit picture: Picture, root: Point, angle: F64, length: F64, spread: Int) {
  for ray in -spread..=spread {
    reach = length * (1.0 + 0.14 * F64(ray.abs()))
    outline = petal(root, angle + 0.25 * F64(ray), reach, 0.13 * length, lean: 1.9)
    pane(edit picture, outline, Tint(if ray % 2 == 0 { @fin } else { @skin }, 4.6))
  }
}
