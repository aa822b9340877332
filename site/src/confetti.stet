// Draws a noodle's flecks. Every fleck is drawn in every frame, opaque, in its own color, and
// centered on its own place along the noodle. Only its size and its tilt change.
//
// In a thick noodle, a fleck's share of the length is far less than a pixel. So it starts as a chip
// or a speck, beside its neighbors, and each pull draws it out until it's exactly its run of
// grains.
import math { tau }
import ./folding { last_fold, noodle_length }
import ./geometry { Point, ease, jitter, scatter }
import ./glass { Hue, hue_of, pixel_of }
import ./noodle { Fleck, Noodle }
import ./pose { Pose }
import ./sheet { Sheet }

// How large a fleck starts out, as shares of its final length and of the noodle's thickness. Larger
// grades are drawn over smaller ones.
table Grade | length: F64 | width: F64 {
  dust      | 0.07        | 0.005
  speck     | 0.14        | 0.04
  chip      | 0.26        | 0.09
  flake     | 0.40        | 0.15
}

// What drawing needs to know about a fleck. `offset` runs from -1 to 1 across the noodle.
data Piece { place: F64, length: F64, offset: F64, tilt: F64, pixel: u32 }

pub type Confetti { grades: List<List<Piece>> }

pub fn Confetti.new(noodle: Noodle) -> Confetti {
  var grades = List.filled(Grade.all.size, List<Piece>())
  var long_flecks = List.filled(Hue.all.size, 0)
  for fleck in noodle.flecks {
    if is_long(fleck) { long_flecks[Int(hue_of(fleck.glass))] += 1 }
  }

  for fleck in noodle.flecks {
    grade = grade_of(fleck, long_flecks[Int(hue_of(fleck.glass))])
    grades[Int(grade)].push(Piece(fleck, grade))
  }

  Confetti { grades }
}

fn is_long(fleck: Fleck) -> Bool { fleck.end - fleck.start > 20 }

// Each hue gets about as many large flecks, so that the noodles don't give the window away.
fn grade_of(fleck: Fleck, rivals: Int) -> Grade {
  if not is_long(fleck) or hue_of(fleck.glass) == :lead { return :dust }
  rank = scatter(fleck.start, 1) * F64(rivals + 100)
  if rank < 7.0 {
    :flake
  } else if rank < 24.0 {
    :chip
  } else if rank < 70.0 {
    :speck
  } else {
    :dust
  }
}

fn Piece.new(fleck: Fleck, grade: Grade) -> Piece {
  Piece {
    place: F64(fleck.start + fleck.end) / 2.0,
    length: F64(fleck.end - fleck.start),
    offset: if grade == :dust { twisted_offset(fleck) } else { 0.9 * jitter(fleck.start, 2) },
    tilt: jitter(fleck.start, 3),
    pixel: pixel_of(fleck.glass),
  }
}

// The dust lies in three twisted cords, like those of a rope.
fn twisted_offset(fleck: Fleck) -> F64 {
  cord = (scatter(fleck.start, 4) * 3.0).floor()
  turns = 2.5 * F64(fleck.start) / F64(noodle_length) + cord / 3.0
  0.66 * (turns * tau).sin() + 0.14 * (jitter(fleck.start, 2) + jitter(fleck.start, 5))
}

// How one grade looks at one moment. `overhang` is how much longer a fleck is than the stretch of
// noodle that it stands for, as a share of its final length.
data Cut { overhang: F64, width: F64, tilt: F64 }

fn Cut.new(grade: Grade, progress: F64, thickness: F64) -> Cut {
  left_to_pull = max(0.0, 1.0 - progress / F64(last_fold))
  Cut {
    overhang: grade.length.pow(left_to_pull.powi(3)) - (-left_to_pull * F64(last_fold)).exp2(),
    width: thickness * grade.width.pow(left_to_pull.pow(1.2)),
    tilt: left_to_pull.powi(8),
  }
}

// A fleck that's narrower than a pixel can slip between the pixels' centers. That would break its
// strand, from when the casing thins until the strands have closed up.
fn fewest_pixels_across(progress: F64) -> F64 {
  ease(progress, 5.0, 6.0) - ease(progress, 9.5, 10.0)
}

// `detail` is how many of the sheet's pixels there are to one of the window's units.
pub fn Confetti.draw(self, edit sheet: Sheet, pose: Pose, progress: F64, detail: F64) {
  for grade in Grade.all {
    var cut = Cut(grade, progress, pose.thickness)
    cut.width = max(cut.width, fewest_pixels_across(progress) / detail)
    for piece in @grades[Int(grade)] { piece.draw(edit sheet, pose, cut, detail) }
  }
}

fn Piece.draw(self, edit sheet: Sheet, pose: Pose, cut: Cut, detail: F64) {
  start = pose.point_at(@place - @length / 2.0)
  end = pose.point_at(@place + @length / 2.0)
  span = max(start.distance_to(end), 0.000000001)
  (dx, dy) = ((end.x - start.x) / span, (end.y - start.y) / span)

  offset = @offset * max(0.0, pose.thickness - cut.width) / 2.0
  middle = Point((start.x + end.x) / 2.0 + dy * offset, (start.y + end.y) / 2.0 - dx * offset)

  half_length = (span + @length * cut.overhang) / 2.0
  (half_width, tilt) = (cut.width / 2.0, @tilt * cut.tilt)
  along = Point((dx + dy * tilt) * half_length, (dy - dx * tilt) * half_length)
  across = Point((dy - dx * tilt * 0.5) * half_width, (-dx - dy * tilt * 0.5) * half_width)
  sheet.fill(middle.scaled(detail), along.scaled(detail), across.scaled(detail), @pixel)
}
