import ./design { Design }
import ./folding { spot_of }
import ./geometry { scatter }
import ./glass { Hue, pixel_of }
import ./picture { Side, column_of, height, hem, width }
import ./progress { finished }

// Each column has runs of a different length, and no two parts of the picture are alike.
fn patchwork() -> Picture {
  var picture = Picture(0)
  for column in 0..width {
    for row in 0..height {
      run = row / (1 + column % 70)
      picture.set(column, row, u8((scatter(run, column) * 100.0).to_int_clamped(0, 99)))
    }
  }

  picture
}

fn drawn_at(pair: Pair, progress: F64) -> Sheet {
  pair.drawn(progress, 1.0, 1.0, (Sway {}, Sway {})).sheet
}

test "between the hems, the settled strands make the picture, pixel for pixel" {
  picture = patchwork()
  sheet = drawn_at(Pair(picture), finished)
  for column in 0..width {
    for row in hem..height - hem {
      expect sheet.at(column - width / 2, row) == pixel_of(picture.at(column, row))
    }
  }
}

test "each hem makes the turns at its own end of the window, and nothing else is drawn there" {
  (above, below) = (Hue.jade.toned(3), Hue.rose.toned(6))
  var picture = patchwork()
  for column in 0..width {
    for row in 0..32 {
      picture.set(column, row, above)
      picture.set(column, 736 + row, below)
    }
  }

  sheet = drawn_at(Pair(picture), finished)
  for x in sheet.left..sheet.left + sheet.width {
    for y in sheet.top..sheet.top + sheet.height {
      if 32 <= y < 736 { continue }
      expect sheet.at(x, y) == 0 or sheet.at(x, y) == pixel_of(if y < 32 { above } else { below })
    }
  }

  for x in -500..500 by 50 {
    expect List.filled_by(12, i => sheet.at(x, 31 - i)).has(pixel_of(above))
    expect List.filled_by(12, i => sheet.at(x, 736 + i)).has(pixel_of(below))
  }
}

test "with less detail, it's the same picture but smaller" {
  picture = patchwork()
  sheet = Pair(picture).drawn(finished, 1.0, 1.0 / 3.0, (Sway {}, Sway {})).sheet
  for x in -170..170 {
    for y in 11..245 {
      expect sheet.at(x, y) == pixel_of(picture.at(512 + 3 * x + 1, 3 * y + 1))
    }
  }
}

test "nothing is faded in: a pixel is either clear or exactly the color of a fleck" {
  (jade, rose) = (Hue.jade.toned(3), Hue.rose.toned(6))
  var picture = Picture(jade)
  for column in 300..700 {
    for row in 200..500 { picture.set(column, row, rose) }
  }

  pixels = drawn_at(Pair(picture), each(0.0, 0.5, 4.3, 8.6, 9.0, 9.5, 9.95)).pixels
  expect Set.of(pixels) == Set.of([0, pixel_of(jade), pixel_of(rose)])
}

// This looks two pixels each way, since a fleck may lie anywhere across its strand.
fn has_fleck_near(sheet: Sheet, point: Point) -> Bool {
  (x, y) = (point.x.floor().to_int_clamped(), point.y.floor().to_int_clamped())
  steps = [0, -1, 1, -2, 2]
  steps.any(dx => steps.any(dy => sheet.at(x + dx, y + dy) != 0))
}

test "there's glass all along each noodle: its casing at first, and then flecks that join up" {
  set_time_limit(120s)
  picture = Recipe { design: :lanterns, seed: 2 }.picture()
  (pair, reach) = (Pair(picture), each(0.45, 1.0))
  sways = (Sway { swing: 70.0, bow: -70.0 }, Sway { swing: -30.0, bow: 50.0 })
  (side, sway) = each((Side.left, sways.0), (Side.right, sways.1))
  noodle = Noodle(picture, side)
  for quarter_folds in 0..=40 {
    progress = F64(quarter_folds) / 4.0
    (pose, layout) =
      (Pose(side, progress, reach, sway: sway), pair.drawn(progress, reach, 1.0, sways))
    contour = layout.contours[Int(side)]
    if contour.casing >= 1.0 {
      expect contour.middle == pose.points
        or contour.middle == pose.points.chunks(2).map(it => it[0])
      continue
    }

    // A fleck is straight, so it cuts the corner of a tight turn.
    for fleck in noodle.flecks {
      (start, end) = (pose.point_at(F64(fleck.start)), pose.point_at(F64(fleck.end)))
      for share in [0.0, 0.5, 1.0] {
        expect has_fleck_near(layout.sheet, start.toward(end, share))
      }
    }
  }
}

// How many separate pieces of glass a sheet shows. Pixels that touch at a corner are joined.
fn count_pieces(take sheet: Sheet) -> Int {
  var pieces = 0
  for start in 0..sheet.pixels.size {
    if sheet.pixels[start] == 0 { continue }
    pieces += 1
    var pending: List<Int> = [start]
    while pending.pop() is some(index) {
      for column in [index - sheet.height, index, index + sheet.height] {
        for near in column - 1..=column + 1 {
          if sheet.pixels[near] != 0 { pending.push(near) }
          sheet.pixels[near] = 0
        }
      }
    }
  }

  pieces
}

test "on a laptop's screen, the eighth pull shows two pieces of glass and not a mass of dashes" {
  pair = Pair(Recipe { design: :lanterns, seed: 2 }.picture())
  expect count_pieces(pair.drawn(7.6, 1.0, 0.58, (Sway {}, Sway {})).sheet) == 2
}

test "once the casing has all but gone, the flecks make one piece for each noodle, on any screen" {
  set_time_limit(120s)
  pair = Pair(Design.all[each(0..Design.all.size)].picture(2))
  (reach, screen_detail) = each((0.45, 0.25), (0.45, 0.54), (1.0, 0.4), (1.0, 0.8), (1.0, 1.0))
  sways = (Sway { swing: 30.0, bow: -20.0 }, Sway { swing: 10.0, bow: 25.0 })
  for tenths in 65..=100 {
    // The last half of the settling is always at full detail, and at its end the noodles touch.
    detail = if tenths < 95 { screen_detail } else { 1.0 }
    pieces = count_pieces(pair.drawn(F64(tenths) / 10.0, reach, detail, sways).sheet)
    expect pieces == 2 or (pieces == 1 and tenths == 100)
  }
}

// Twelve flecks, each with a hue of its own, spread along both noodles.
data Mark { side: Side, start: Int, hue: Hue }

const marks = List.filled_by(12, i => Mark {
  side: Side.all[i % 2],
  start: 768 * (5 + 43 * i) + 60 + 50 * i,
  hue: Hue.all[i + 1],
})

test "a fleck's color shows only at its own place, on its own noodle, all the way through" {
  set_time_limit(120s)
  var picture = Picture(0)
  for mark in marks {
    for place in mark.start..mark.start + 24 {
      spot = spot_of(place, 9)
      picture.set(column_of(mark.side, spot.strand), spot.row, mark.hue.toned(4))
    }
  }

  (pair, by_pixel) = (Pair(picture), Map.of(marks, it => (pixel_of(it.hue.toned(4)), it)))
  (reach, detail) = each((1.0, 1.0), (0.45, 0.75))
  sways = [Sway { swing: 70.0, bow: -70.0 }, Sway { swing: -30.0, bow: 50.0 }]
  for step in 0..=25 {
    progress = F64(step) * 0.4
    sheet = pair.drawn(progress, reach, detail, (sways[0], sways[1])).sheet
    poses = Side.all.map(side => Pose(side, progress, reach, sway: sways[Int(side)]))
    var seen = Set<u32>()
    for index, pixel in sheet.pixels {
      if pixel == 0 { continue }
      mark = by_pixel.get(pixel) else continue
      (x, y) = (sheet.left + index / sheet.height, sheet.top + index % sheet.height)
      (drawn, pose) =
        (Point(F64(x) + 0.5, F64(y) + 0.5).scaled(1.0 / detail), poses[Int(mark.side)])
      expect drawn.distance_to(pose.point_at(F64(mark.start + 12))) < pose.thickness / 2.0 + 24.0
      seen.add(pixel)
    }

    // The rest may be hidden behind other flecks.
    expect seen.size >= 4
  }
}
