import shading { gray, rgb, white }

// This is 41 whole cells, so that no row of dots hangs over the edge and is counted in full.
const square = vec2(512.5, 512.5)

// The share of the square that an ink's dots cover.
fn inked(color: Rgb, ink: Ink) -> F32 {
  var area: F32 = 0.0
  for size, centers in dots(paint(2, 2, _ => color), ink, square) {
    area += F32(centers.size) * F32(pi) * dot_width(size) * dot_width(size) / 4.0
  }

  area / (square.x * square.y)
}

test "white is bare paper" { expect inked(white, each(Ink.all)) == 0.0 }

test "the dots cover as much paper as the tint calls for" {
  tint = F32(each(1..=9)) / 10.0
  expect (inked(rgb(1.0, 1.0, 1.0 - tint), :yellow) - tint).abs() < 0.04
  expect (inked(rgb(1.0, 1.0 - tint, 1.0), :rose) - tint).abs() < 0.04
  expect inked(rgb(1.0, 1.0, 1.0 - tint), :umber) == 0.0
}

test "dots grow toward the dark side of a picture" {
  by_size = dots(paint(2, 2, at => gray(1.0 - at.x)), :umber, square)
  expect not by_size[8].is_empty() and by_size[8].all(center => center.x < 100.0)
  expect not by_size[28].is_empty() and by_size[28].all(center => center.x > 400.0)
}
