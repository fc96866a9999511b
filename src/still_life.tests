import shading { white }

test "each dish has warm food in the middle, and fades to bare paper all round" {
  picture = picture_of(each(Dish.all), 41, 23)
  for at, pixel in picture.pixels {
    expect [pixel.r, pixel.g, pixel.b].all(level => 0.0 <= level <= 1.2)
    if at % 41 is 0 | 40 or at / 41 is 0 | 22 { expect pixel == white }
  }

  expect picture.pixels[10 * 41..11 * 41].count(pixel => pixel.r > pixel.b + 0.2) >= 8
}

test "no two dishes look alike" {
  pictures = Dish.all.map(dish => picture_of(dish, 21, 11))
  for at, picture in pictures { expect not pictures[..at].has(picture) }
}
