// Figures and backgrounds that several designs use.
import math { pi, tau }
import random { Rng }
import ../edges { bottom, center, left, right, top }
import ../geometry { Point, jitter, mix }
import ../glass { Hue }
import ../glazing { Tint, bead, glowing, lead, pane }
import ../picture { Picture }

pub fn between(edit rng: Rng, low: F64, high: F64) -> F64 { mix(low, high, rng.float()) }

// The points of a curve, as its argument goes from 0 to 1.
pub fn curve(steps: Size, point_at: fn(F64) -> Point) -> List<Point> {
  List.filled_by(steps + 1, step => point_at(F64(step) / F64(steps)))
}

pub fn ellipse(middle: Point, half_width: F64, half_height: F64) -> List<Point> {
  curve(
    48,
    share => Point(
      middle.x + half_width * (share * tau).cos(),
      middle.y + half_height * (share * tau).sin(),
    ),
  )
}

pub fn box(from: Point, to: Point) -> List<Point> {
  [from, Point(to.x, from.y), to, Point(from.x, to.y)]
}

// A pointed leaf. With a `lean` above 1 it's widest near its tip, like a teardrop.
pub fn petal(
  base: Point,
  angle: F64,
  length: F64,
  half_width: F64,
  lean: F64 = 1.0,
) -> List<Point> {
  curve(24, share => {
    along = 1.0 - (1.0 - 2.0 * share).abs()
    swell = max(0.0, (along.pow(lean) * pi).sin()).pow(0.8)
    base
      .moved(angle, along * length)
      .moved(angle + pi / 2.0, (0.5 - share).sign() * swell * half_width)
  })
}

// A ring of `count` panes. `tint_of` is given each pane's number.
pub fn ring(
  edit picture: Picture,
  middle: Point,
  inner: F64,
  outer: F64,
  count: Int,
  tint_of: fn(Int) -> Tint,
) {
  sweep = tau / F64(count)
  for number in 0..count {
    from = (F64(number) + jitter(count, 0)) * sweep
    outside = curve(6, share => middle.moved(from + share * sweep, outer))
    inside = curve(6, share => middle.moved(from + (1.0 - share) * sweep, inner))
    pane(edit picture, outside + inside, tint_of(number))
  }
}

// Covers the window in rings of panes, which pass through `hues` on their way out from `middle`.
pub fn halo(edit picture: Picture, edit rng: Rng, middle: Point, hues: [Hue]) {
  farthest = center.distance_to(middle) + center.distance_to(Point(F64(left), F64(top)))
  var inner = 0.0, number = 0
  while inner < farthest {
    outer = inner + 54.0 + 3.0 * F64(number)
    ring(edit picture, middle, inner, outer, 6 + 4 * number, _ => {
      hue = hues[min(number + rng.below(2), hues.size - 1)]
      Tint(hue, between(edit rng, 2.4, 4.6))
    })

    inner = outer
    number += 1
  }
}

// A band of panes round the edge of the window, with a bead at each joint.
pub fn border(edit picture: Picture, hues: [Hue], bead_hue: Hue) {
  half = 13.0
  corners =
    box(Point(F64(left) + half, F64(top) + half), Point(F64(right) - half, F64(bottom) - half))
  var joints = List<Point>()
  for side, from in corners {
    count = if side % 2 == 0 { 12 } else { 8 }
    joints.extend(curve(count, share => from.toward(corners[(side + 1) % 4], share))[..count])
  }

  for number, from in joints {
    to = joints[(number + 1) % joints.size]
    (dx, dy) = if from.y == to.y { (0.0, half) } else { (half, 0.0) }
    outline = box(Point(from.x - dx, from.y - dy), Point(to.x + dx, to.y + dy))
    pane(edit picture, outline, Tint(hues[number % hues.size], 3.6))
  }

  for corner in corners { lead(edit picture, [corner], radius: 1.5 * half) }
  for joint in joints { bead(edit picture, joint, 9.0, bead_hue) }
}

pub fn blossom(edit picture: Picture, middle: Point, radius: F64, petals: Int, hue: Hue) {
  for number in 0..petals {
    // Turning it by its radius keeps two blossoms from lining up.
    angle = F64(number) / F64(petals) * tau + radius
    outline = petal(middle, angle, radius, 2.1 * radius / F64(petals), lean: 1.4)
    pane(edit picture, outline, glowing(hue, middle, 1.3 * radius))
  }

  bead(edit picture, middle, radius * 0.17, :gold)
}

// Overlapping scallops, the old pattern for waves, from `crest` to the foot of the window.
pub fn waves(edit picture: Picture, edit rng: Rng, crest: F64, hues: [Hue]) {
  radius = 64.0
  var y = crest + radius, row = 0
  while y < F64(bottom) + radius {
    for column in row % 2..=16 by 2 {
      for band, hue in hues {
        size = radius - 17.0 * F64(band)
        outline = ellipse(Point(F64(column) * radius, y), size, size)
        pane(edit picture, outline, Tint(hue, between(edit rng, 2.8, 5.0)))
      }
    }

    y += 36.0
    row += 1
  }
}
