// A picture of each dish.
import shading { Rgb, Vec3, noise, rgb, smoothstep, vec2, vec3 }
import ./cookbook { Dish }
import ./halftone { Picture }
import ./studio {
  Surface, around, bearing, block, disc, melted, oval, repeated, ring, solid, stick, turned,
}

const china = rgb(0.99, 0.99, 0.97)
const glaze = rgb(0.3, 0.5, 0.78)
const crumb = rgb(1.0, 0.9, 0.62)
const pastry = rgb(0.98, 0.76, 0.38)
const crust = rgb(0.78, 0.45, 0.16)
const wood = rgb(0.8, 0.64, 0.46)
const bark = rgb(0.45, 0.27, 0.14)
const herb = rgb(0.3, 0.56, 0.2)
const plum_skin = rgb(0.48, 0.16, 0.42)
const lemon_peel = rgb(1.0, 0.88, 0.15)

pub fn picture_of(dish: Dish, across: Size, down: Size) -> Picture {
  studio.photograph(across, down, p => match dish {
    :plum_cake => plum_cake(p)
    :apple_pie => apple_pie(p)
    :potato_soup => potato_soup(p)
    :pancakes => pancakes(p)
    :honey_buns => honey_buns(p)
    :walnut_loaf => walnut_loaf(p)
    :onion_tart => onion_tart(p)
    :poached_pears => poached_pears(p)
  })
}

// Blotches from 0 to 1, about this many to a unit of length.
fn mottle(p: Vec3, fineness: F32) -> F32 {
  noise(vec2(p.x + 0.4 * p.y, p.z + 0.9 * p.y).scale(fineness))
}

fn plate(p: Vec3, radius: F32) -> Surface {
  out = p.xz().length() / radius
  lift = 0.03 + 0.09 * smoothstep(0.7, 1.0, out)
  solid(
    disc(p - vec3(0.0, lift, 0.0), radius, 0.025, 0.02),
    if 0.9 < out < 0.95 { glaze } else { china },
  )
}

// A fruit or a bulb that stands on the table, with a dimple and a stalk.
fn fruit(p: Vec3, radius: F32, color: Rgb) -> Surface {
  dimple = 0.2 * radius * (1.0 - smoothstep(0.0, 0.6 * radius, p.xz().length()))
  solid((p - vec3(0.0, 0.95 * radius, 0.0)).length() - radius + dimple, color)
    .beside(solid(stick(p, vec3(0.0, radius, 0.0), vec3(0.04, 2.2 * radius, 0.0), 0.018), bark))
}

fn lemon(p: Vec3) -> Surface {
  q = p - vec3(0.0, 0.23, 0.0)
  tips = stick(q, vec3(-0.32, 0.0, 0.0), vec3(0.32, 0.0, 0.0), 0.04)
  solid(melted(oval(q, vec3(0.3, 0.23, 0.23)), tips, 0.08), lemon_peel)
}

fn board(p: Vec3, length: F32, breadth: F32) -> Surface {
  grain = noise(vec2(p.x * 1.2, p.z * 16.0))
  solid(block(p, vec3(length, 0.09, breadth), 0.05), china.mix(wood, 0.2 + 0.4 * grain))
}

fn whole_cake(p: Vec3) -> Surface {
  sponge = disc(p - vec3(0.0, 0.3, 0.0), 0.95, 0.25, 0.08)
  baked = pastry.mix(crust, 0.35 * mottle(p, 6.0) + 0.6 * (1.0 - smoothstep(0.3, 0.55, p.y)))
  outer = oval(around(p, 11, 0.68) - vec3(0.0, 0.54, 0.0), vec3(0.18, 0.08, 0.12))
  inner = oval(around(p, 5, 0.3) - vec3(0.0, 0.54, 0.0), vec3(0.15, 0.08, 0.11))
  solid(sponge, if sponge < -0.035 { crumb.mix(pastry, 0.5 * mottle(p, 25.0)) } else { baked })
    .beside(solid(min(outer, inner), plum_skin.mix(rgb(0.8, 0.2, 0.3), mottle(p, 9.0))))
}

// Negative inside the slice that's cut from a round dish, which points along x.
fn wedge(p: Vec3) -> F32 { 0.92 * p.z.abs() - 0.39 * p.x }

fn plum_cake(p: Vec3) -> Surface {
  middle = turned(p - vec3(-0.35, 0.0, -0.1), -1.15)
  served = turned(p - vec3(1.0, 0.0, 0.95), 0.6)
  (cake, slice) = (whole_cake(middle), whole_cake(served))
  solid(max(cake.distance, -wedge(middle)), cake.color)
    .beside(solid(max(slice.distance, wedge(served)), slice.color))
    .beside(plate(middle, 1.22))
    .beside(plate(p - vec3(1.42, 0.0, 0.62), 0.64))
    .beside(fruit(p - vec3(-1.7, 0.0, 0.65), 0.19, plum_skin))
    .beside(fruit(p - vec3(1.35, 0.0, -0.7), 0.2, plum_skin))
}

fn apple_pie(p: Vec3) -> Surface {
  q = turned(p - vec3(-0.25, 0.0, 0.0), 0.6)
  out = q.xz().length()
  height = q.y - (0.56 - 0.19 * out * out)
  weave = 0.014 * (q.x * 9.24).cos() * (q.z * 9.24).cos()
  strips = min(
    block(vec3(repeated(q.x, 0.34), height - weave, 0.0), vec3(0.09, 0.035, 1.0), 0.03),
    block(vec3(repeated(q.z, 0.34), height + weave, 0.0), vec3(0.09, 0.035, 1.0), 0.03),
  )
  crimp = ring(q - vec3(0.0, 0.38, 0.0), 1.1, 0.09 + 0.022 * (bearing(q) * 26.0).sin())
  apple = rgb(0.86, 0.14, 0.14).mix(rgb(0.95, 0.7, 0.2), 0.45 * mottle(p, 4.0))
  solid(disc(q - vec3(0.0, 0.15, 0.0), 1.02 + 0.4 * min(q.y, 0.3), 0.17, 0.04), glaze)
    .beside(solid(max(height + 0.05, out - 1.0), rgb(0.66, 0.3, 0.1).mix(crust, mottle(q, 12.0))))
    .beside(solid(min(max(strips, out - 1.08), crimp), pastry.mix(crust, 0.4 * mottle(q, 5.0))))
    .beside(fruit(p - vec3(1.45, 0.0, 0.45), 0.33, apple))
    .beside(fruit(p - vec3(1.5, 0.0, -0.45), 0.31, rgb(0.62, 0.78, 0.22)))
}

// A bowl with a blue band, whose lip is at this height.
fn bowl(p: Vec3, radius: F32, height: F32) -> Surface {
  shell = oval(p - vec3(0.0, height + 0.1, 0.0), vec3(radius, height + 0.14, radius)).abs() - 0.025
  solid(max(shell, p.y - height), if height - 0.17 < p.y < height - 0.05 { glaze } else { china })
}

fn potato_soup(p: Vec3) -> Surface {
  q = p - vec3(-0.15, 0.0, 0.0)
  out = q.xz().length()
  swirl = smoothstep(0.3, 0.8, (out * 24.0 + bearing(q)).sin()) * (1.0 - smoothstep(0.5, 0.65, out))
  soup = rgb(0.98, 0.8, 0.42).mix(china, 0.8 * swirl)
  spoon = turned(p - vec3(1.42, 0.09, -0.2), 0.1)
  scoop = max(
    oval(spoon, vec3(0.18, 0.09, 0.28)),
    -oval(spoon - vec3(0.0, 0.07, 0.0), vec3(0.17, 0.1, 0.26)),
  )
  handle = stick(spoon, vec3(0.0, 0.0, 0.28), vec3(0.0, -0.04, 1.2), 0.045)
  potato =
    oval(turned(p - vec3(-1.6, 0.2, 0.45), 0.7), vec3(0.33, 0.21, 0.24)) + 0.025 * mottle(p, 5.0)
  bowl(q, 1.05, 0.7)
    .beside(plate(q, 1.25))
    .beside(solid(disc(q - vec3(0.0, 0.54, 0.0), 0.97, 0.02, 0.01), soup))
    .beside(
      solid(
        oval(turned(around(q, 3, 0.1), 0.5) - vec3(0.0, 0.6, 0.0), vec3(0.13, 0.035, 0.06)),
        herb,
      )
    )
    .beside(
      solid(
        block(turned(around(q, 5, 0.66), 0.6) - vec3(0.0, 0.55, 0.0), vec3(0.07, 0.06, 0.07), 0.03),
        rgb(0.98, 0.5, 0.12),
      )
    )
    .beside(solid(min(scoop, handle), wood.mix(bark, 0.5)))
    .beside(solid(potato, wood.mix(bark, smoothstep(0.7, 1.0, mottle(p, 16.0)))))
}

fn pancakes(p: Vec3) -> Surface {
  q = p - vec3(-0.15, 0.0, 0.1)
  var scene = plate(q, 1.28)
  for layer in 0..6 {
    level = F32(layer)
    one = q - vec3(0.05 * (level * 2.4).sin(), 0.12 + 0.115 * level, 0.04 * (level * 1.7).cos())
    ripple = 0.015 * (bearing(one) * 5.0 + level * 2.0).sin()
    browned = (1.0 - smoothstep(0.7, 0.9, one.xz().length())) * (0.55 + 0.45 * mottle(one, 8.0))
    scene = scene.beside(
      solid(disc(one, 0.9 + ripple, 0.055, 0.05), crumb.mix(pastry, 0.5).mix(crust, browned))
    )
  }

  // A slice of lemon lies on top.
  slice = q - vec3(0.0, 0.78, 0.0)
  out = slice.xz().length()
  is_pith = 0.24 < out < 0.28 or around(slice, 8, 0.0).z.abs() < 0.014
  scene
    .beside(
      solid(disc(slice, 0.32, 0.035, 0.02), if is_pith and out < 0.28 { china } else { lemon_peel })
    )
    .beside(lemon(turned(p - vec3(1.5, 0.0, 0.5), 0.5)))
    .beside(lemon(turned(p - vec3(-1.65, 0.0, -0.4), -0.6)))
}

fn honey_buns(p: Vec3) -> Surface {
  q = turned(p - vec3(-0.4, 0.27, 0.05), 0.3)
  size = vec3(0.39, 0.33, 0.39)
  buns = melted(oval(q - vec3(0.0, 0.04, 0.0), size), oval(around(q, 6, 0.68), size), 0.04)
  jar = p - vec3(1.4, 0.0, 0.1)
  pot = melted(
    disc(jar - vec3(0.0, 0.3, 0.0), 0.38, 0.3, 0.16),
    ring(jar - vec3(0.0, 0.66, 0.0), 0.27, 0.05),
    0.08,
  )
  solid(buns, crumb.mix(crust, smoothstep(0.0, 0.3, q.y) * (0.8 + 0.2 * mottle(q, 7.0))))
    .beside(plate(p - vec3(-0.4, 0.0, 0.05), 1.3))
    .beside(
      solid(pot, if jar.y > 0.62 or 0.22 < jar.y < 0.42 { china } else { rgb(1.0, 0.66, 0.08) })
    )
    .beside(solid(stick(jar, vec3(0.0, 0.5, 0.0), vec3(0.2, 1.0, -0.1), 0.035), wood))
}

fn whole_loaf(p: Vec3) -> Surface {
  body = max(block(p - vec3(0.0, 0.25, 0.0), vec3(1.25, 0.5, 0.55), 0.5), 0.09 - p.y)
  slash = (1.0 - smoothstep(0.02, 0.11, repeated(p.x + 0.7 * p.z + 0.3, 0.5).abs()))
    * smoothstep(0.55, 0.68, p.y)
  inside = crumb.mix(bark, 0.1 + 0.7 * smoothstep(0.72, 0.8, noise(vec2(p.y, p.z).scale(11.0))))
  outside = crust.mix(pastry, 0.4 * mottle(p, 5.0)).mix(crumb, slash)
  solid(body + 0.03 * slash, if body < -0.05 { inside } else { outside })
}

fn walnut(p: Vec3) -> Surface {
  q = p - vec3(0.0, 0.13, 0.0)
  wrinkle = mottle(q, 22.0)
  shell = min(oval(q, vec3(0.17, 0.14, 0.14)), oval(q, vec3(0.19, 0.16, 0.04)))
  solid(shell + 0.012 * wrinkle, wood.mix(bark, 0.2 + 0.6 * wrinkle))
}

// The warm end has been cut off and set aside.
fn walnut_loaf(p: Vec3) -> Surface {
  q = turned(p - vec3(-0.3, 0.0, -0.1), -0.62)
  aside = turned(p - vec3(1.15, 0.0, 0.2), 1.05) + vec3(0.75, 0.0, 0.0)
  (loaf, end) = (whole_loaf(q), whole_loaf(aside))
  solid(max(loaf.distance, q.x - 0.75), loaf.color)
    .beside(solid(max(end.distance, 0.75 - aside.x), end.color))
    .beside(board(p - vec3(0.0, 0.0, -0.05), 1.75, 0.98))
    .beside(walnut(turned(p - vec3(-1.3, 0.09, 0.6), 0.6)))
    .beside(walnut(turned(p - vec3(-0.88, 0.09, 0.72), -0.5)))
}

fn onion(p: Vec3, color: Rgb) -> Surface {
  tip = stick(p, vec3(0.0, 0.4, 0.0), vec3(0.02, 0.68, 0.0), 0.025)
  bulb = melted(oval(p - vec3(0.0, 0.26, 0.0), vec3(0.32, 0.27, 0.32)), tip, 0.18)
  solid(bulb, color.mix(bark, 0.18 + 0.18 * (bearing(p) * 14.0).sin()))
}

fn onion_tart(p: Vec3) -> Surface {
  q = p - vec3(-0.3, 0.0, 0.05)
  flutes = vec3(q.xz().length() - 1.05 - 0.025 * (bearing(q) * 30.0).sin(), q.y - 0.2, 0.0)
  top = q - vec3(0.0, 0.28, 0.0)
  outer = around(top, 7, 0.66)
  rings = min(
    min(ring(outer, 0.23, 0.032), ring(outer, 0.11, 0.03)),
    min(ring(top, 0.3, 0.032), ring(top, 0.16, 0.03)),
  )
  solid(block(flutes, vec3(0.06, 0.16, 1.0), 0.05) * 0.8, pastry.mix(crust, 0.5 * mottle(q, 4.0)))
    .beside(
      solid(
        disc(q - vec3(0.0, 0.15, 0.0), 1.02, 0.12, 0.01),
        rgb(1.0, 0.88, 0.45).mix(crust, 0.5 * smoothstep(0.5, 0.9, mottle(q, 7.0))),
      )
    )
    .beside(solid(rings, rgb(0.62, 0.24, 0.32).mix(crust, mottle(q, 5.0))))
    .beside(
      solid(oval(turned(around(turned(top, 0.45), 7, 0.86), 0.4), vec3(0.08, 0.03, 0.04)), herb)
    )
    .beside(plate(q, 1.32))
    .beside(onion(p - vec3(1.45, 0.0, 0.5), rgb(0.92, 0.62, 0.25)))
    .beside(onion(p - vec3(1.45, 0.0, -0.45), rgb(0.68, 0.22, 0.42)))
}

fn pear(p: Vec3) -> Surface {
  body = melted(
    (p - vec3(0.0, 0.4, 0.0)).length() - 0.33,
    (p - vec3(0.02, 0.82, 0.0)).length() - 0.13,
    0.3,
  )
  solid(body, rgb(1.0, 0.86, 0.36).mix(rgb(0.92, 0.52, 0.14), 1.0 - smoothstep(0.2, 0.9, p.y)))
    .beside(solid(stick(p, vec3(0.02, 0.9, 0.0), vec3(0.08, 1.1, 0.0), 0.02), bark))
}

fn poached_pears(p: Vec3) -> Surface {
  q = p - vec3(-0.2, 0.0, 0.1)
  cinnamon = min(
    stick(p, vec3(1.15, 0.05, 1.0), vec3(1.85, 0.05, 0.35), 0.05),
    stick(p, vec3(1.3, 0.05, 1.05), vec3(1.75, 0.14, 0.25), 0.05),
  )
  bowl(q, 1.25, 0.34)
    .beside(solid(disc(q - vec3(0.0, 0.2, 0.0), 1.05, 0.02, 0.01), rgb(0.86, 0.5, 0.12)))
    .beside(pear(q - vec3(-0.58, 0.0, 0.05)))
    .beside(pear(q - vec3(0.05, -0.03, 0.5)))
    .beside(pear(turned(q - vec3(0.55, 0.0, -0.1), 3.0)))
    .beside(solid(cinnamon, bark.mix(crust, 0.4)))
    .beside(lemon(turned(p - vec3(1.5, 0.0, -0.55), 0.4)))
}
