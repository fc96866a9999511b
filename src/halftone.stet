// Prints a picture as a color newspaper would, in four screens of dots.
import markup
import math { pi }
import shading { Rgb, Vec2, direction, saturate, vec2 }

// Pixels in rows from the top, with colors as a screen shows them. White is bare paper.
pub data Picture { across: Size, down: Size, pixels: List<Rgb> }

pub fn paint(across: Size, down: Size, color_at: fn(Vec2) -> Rgb) -> Picture {
  pixels = List.filled_by(across * down, at => {
    color_at(vec2(F32(at % across) / F32(across - 1), F32(at / across) / F32(down - 1)))
  })

  Picture { across, down, pixels }
}

// Blends the four nearest pixels. Both coordinates run from 0 to 1.
fn Picture.sample(self, at: Vec2) -> Rgb {
  (x, y) = (at.x * F32(@across - 1), at.y * F32(@down - 1))
  (column, row) = (x.to_int_clamped(0, @across - 2), y.to_int_clamped(0, @down - 2))
  corner = row * @across + column
  upper = @pixels[corner].mix(@pixels[corner + 1], x - F32(column))
  lower = @pixels[corner + @across].mix(@pixels[corner + @across + 1], x - F32(column))
  upper.mix(lower, y - F32(row))
}

// The angles are the printer's usual ones, which keep the screens from making stripes together.
table Ink | color: Str | degrees: F32 {
  yellow  | "#ffe23d"  | 0.0
  rose    | "#f5468c"  | 75.0
  blue    | "#1fb0e6"  | 15.0
  umber   | "#54392b"  | 45.0
}

// How much of the paper this ink has to cover, from 0 to 1.
fn Ink.coverage(self, color: Rgb) -> F32 {
  // Umber stands in for most of the gray that the other three would make together.
  dark = 0.8 * saturate(1.0 - max(color.r, max(color.g, color.b)))
  light = match self {
    :yellow => color.b
    :rose => color.g
    :blue => color.r
    :umber => return dark
  }

  saturate(1.0 - light / (1.0 - dark))
}

const pitch: F32 = 12.5  // The distance between dots, in tenths of a millimeter.
const sizes = 32

// The width of a dot that covers size / sizes squared of its cell.
fn dot_width(size: Int) -> F32 { pitch * F32(size) / F32(sizes) * F32(4.0 / pi).sqrt() }

// The centers of one ink's dots, by their size.
fn dots(picture: Picture, ink: Ink, extent: Vec2) -> List<List<Vec2>> {
  var by_size = List.filled(sizes + 1, List<Vec2>())
  turn = direction(ink.degrees.to_radians())
  reach = (extent.length() / pitch / 2.0).ceil().to_int() else panic("the picture has no size")
  for i in -reach..=reach {
    for j in -reach..=reach {
      center = vec2(F32(i), F32(j)).scale(pitch).rotate(turn) + extent.scale(0.5)
      if not (0.0 <= center.x <= extent.x and 0.0 <= center.y <= extent.y) { continue }
      covered = ink.coverage(picture.sample(center.over(extent)))
      size = (covered.sqrt() * F32(sizes)).round().to_int_clamped(0, sizes)

      // Anything smaller would only be dust.
      if size >= 4 { by_size[size].push(center) }
    }
  }

  by_size
}

// Each dot is a line of no length with round ends, which takes a third of a circle's bytes.
pub fn print(picture: Picture, x: Int, y: Int, across: Int, down: Int) -> Html {
  var screens = List<Html>()
  for ink in Ink.all {
    var paths = List<Html>()
    for size, centers in dots(picture, ink, vec2(F32(across), F32(down))) {
      if centers.is_empty() { continue }
      moves = centers.map(center => "M{center.x.to_fixed(1)} {center.y.to_fixed(1)}h0").join("")
      paths.push("<path stroke-width='{dot_width(size).to_fixed(2)}' d='{moves}'/>\n")
    }

    screens.push("<g stroke='{ink.color}' style='mix-blend-mode:multiply'>\n{paths}</g>\n")
  }

  "<g transform='translate({x} {y})' fill='none' stroke-linecap='round' stroke-opacity='0.92'>\n{screens}</g>\n"
}
