// Shapes to model food with, and a camera that takes a soft picture of them on a tablecloth.
// A scene is a function that gives the nearest surface to a point. The table is at y = 0.
import math { tau }
import shading { Rgb, Vec2, Vec3, direction, modulo, rgb, saturate, smoothstep, vec2, vec3, white }
import ./halftone { Picture }

pub data Surface { distance: F32, color: Rgb }

pub fn solid(distance: F32, color: Rgb) -> Surface { Surface { distance, color } }

pub fn Surface.beside(self, other: Surface) -> Surface {
  if other.distance < @distance { other } else { self }
}

// Each shape gives the distance from p to its surface, and is centered on the origin.

pub fn oval(p: Vec3, radii: Vec3) -> F32 {
  (p.over(radii).length() - 1.0) * min(radii.x, min(radii.y, radii.z))
}

pub fn block(p: Vec3, half: Vec3, rounding: F32) -> F32 {
  outside = p.abs() - half + vec3(rounding, rounding, rounding)
  outside.max(Vec3.zero()).length() + min(max(outside.x, max(outside.y, outside.z)), 0.0) - rounding
}

pub fn disc(p: Vec3, radius: F32, half_height: F32, rounding: F32) -> F32 {
  block(vec3(p.xz().length(), p.y, 0.0), vec3(radius, half_height, 9.0), rounding)
}

pub fn ring(p: Vec3, radius: F32, thickness: F32) -> F32 {
  vec2(p.xz().length() - radius, p.y).length() - thickness
}

pub fn stick(p: Vec3, from: Vec3, to: Vec3, thickness: F32) -> F32 {
  along = to - from
  (p - from - along.scale(saturate((p - from).dot(along) / along.dot(along)))).length() - thickness
}

// Joins two shapes with a fillet of about this width.
pub fn melted(one: F32, other: F32, width: F32) -> F32 {
  overlap = max(width - (one - other).abs(), 0.0) / width
  min(one, other) - overlap * overlap * width / 4.0
}

pub fn turned(p: Vec3, angle: F32) -> Vec3 {
  flat = p.xz().rotate(direction(angle))
  vec3(flat.x, p.y, flat.y)
}

pub fn bearing(p: Vec3) -> F32 { p.z.atan2(p.x) }

// Repeats a shape in a circle on the table.
pub fn around(p: Vec3, count: Int, radius: F32) -> Vec3 {
  slice = F32(tau) / F32(count)
  turned(p, -slice * (bearing(p) / slice).round()) - vec3(radius, 0.0, 0.0)
}

// The signed distance to the nearest of a row of evenly spaced marks.
pub fn repeated(x: F32, spacing: F32) -> F32 { modulo(x + spacing / 2.0, spacing) - spacing / 2.0 }

fn unit(v: Vec3) -> Vec3 { v.scale(1.0 / v.length()) }

const eye = vec3(0.0, 4.9, 7.2)
const forward = unit(vec3(0.0, 0.17, 0.0) - eye)
const upward = vec3(1.0, 0.0, 0.0).cross(forward)
const window = unit(vec3(-0.6, 0.75, 0.35))

pub fn photograph(across: Size, down: Size, scene: fn(Vec3) -> Surface) -> Picture {
  halftone.paint(across, down, at => {
    frame = (at - vec2(0.5, 0.5)).scale(2.0)
    ray = unit(
      forward
        + vec3(0.27 * frame.x, 0.0, 0.0)
        - upward.scale(0.27 * frame.y * F32(down) / F32(across))
    )

    // The picture fades into the paper at its edges.
    edge = (frame.x.powi(4) + frame.y.powi(4)).pow(0.25)
    white.mix(look(ray, scene), 1.0 - smoothstep(0.84, 1.0, edge))
  })
}

fn look(ray: Vec3, scene: fn(Vec3) -> Surface) -> Rgb {
  to_table = -eye.y / ray.y
  var travelled = to_table * 0.6
  for _ in 0..90 {
    p = eye + ray.scale(travelled)
    surface = scene(p)
    if surface.distance < 0.003 {
      slope = vec3(
        scene(p + vec3(0.01, 0.0, 0.0)).distance - surface.distance,
        scene(p + vec3(0.0, 0.01, 0.0)).distance - surface.distance,
        scene(p + vec3(0.0, 0.0, 0.01)).distance - surface.distance,
      )
      return lit(p, slope.normalize_or_zero(), surface.color, scene)
    }

    travelled += surface.distance
    if travelled > to_table { break }
  }

  spot = eye + ray.scale(to_table)
  lit(spot, vec3(0.0, 1.0, 0.0), gingham(turned(spot, 0.5).xz()), scene)
}

fn gingham(at: Vec2) -> Rgb {
  stripes = at.map(x => smoothstep(0.09, 0.12, repeated(x, 0.42).abs()))
  white.mix(rgb(0.72, 0.86, 0.95), (stripes.x + stripes.y) / 2.0)
}

fn lit(p: Vec3, normal: Vec3, color: Rgb, scene: fn(Vec3) -> Surface) -> Rgb {
  // A ray to the window that passes close to something gives a soft shadow.
  var sunlight: F32 = 1.0
  for step in 1..=12 {
    reach = 0.04 + 0.012 * F32(step * step)
    sunlight = min(
      sunlight,
      smoothstep(-0.12, 0.2, scene(p + normal.scale(0.02) + window.scale(reach)).distance / reach),
    )
  }

  openness = saturate(scene(p + normal.scale(0.12)).distance / 0.12)
  light = 0.42 + 0.2 * openness + 0.5 * sunlight * saturate(normal.dot(window))
  shine = 0.3 * sunlight * saturate(normal.dot(unit(window - forward))).powi(36)

  // Shadows lean toward brown, as gray ones make food look stale.
  color.times(rgb(light.pow(0.75), light, light.pow(1.1))).mix(white, shine)
}
