import ./geometry { scatter }
import ./glass { Hue, pixel_of }
import ./picture { height, hem, width }
import ./progress { finished }

// Each column has runs of a different length, and no two parts of the picture are alike.
fn patchwork() -> Picture {
  var picture = Picture(0)
  for column in 0..width {
    for row in 0..height {
      run = row / (1 + column % 70)
      picture.set(column, row, u8((scatter(run, column) * 100.0).to_int_clamped(0, 99)))
    }
  }

  picture
}

fn drawn_at(pair: Pair, progress: F64) -> Sheet {
  pair.drawn(progress, 1.0, 1.0, (Sway {}, Sway {})).sheet
}

test "the settled strands make the picture, pixel for pixel" {
  picture = patchwork()
  sheet = drawn_at(Pair(picture), finished)
  for column in 0..width {
    for row in hem..height - hem {
      expect sheet.at(column - width / 2, row) == pixel_of(picture.at(column, row))
    }
  }
}

test "with less detail, it's the same picture but smaller" {
  picture = patchwork()
  sheet = Pair(picture).drawn(finished, 1.0, 1.0 / 3.0, (Sway {}, Sway {})).sheet
  for x in -170..170 {
    for y in 11..245 {
      expect sheet.at(x, y) == pixel_of(picture.at(512 + 3 * x + 1, 3 * y + 1))
    }
  }
}

test "nothing is faded in: a pixel is either clear or exactly the color of a fleck" {
  (jade, rose) = (Hue.jade.toned(3), Hue.rose.toned(6))
  var picture = Picture(jade)
  for column in 300..700 {
    for row in 200..500 { picture.set(column, row, rose) }
  }

  pixels = drawn_at(Pair(picture), each(0.0, 0.5, 4.3, 8.6, 9.0, 9.5, 9.95)).pixels
  expect Set.of(pixels) == Set.of([0, pixel_of(jade), pixel_of(rose)])
}
