test "a color reads back as it was written" (light: u8) {
  if light < 10 { return }
  expect rgb_of(tint_of((u32(light) << 16) | 0x8020)) == Rgb { red: light, green: 128, blue: 32 }
}

test "blue and yellow make green" {
  mixed = rgb_of(mix(Color.blue.tint, Color.yellow.tint, 0.5))
  expect mixed.green > mixed.red + 50 and mixed.green > mixed.blue + 50
}

test "a mixture of all one tint is that tint" (base: Color, added: Color) {
  expect mix(base.tint, added.tint, 0.0) == base.tint
  expect mix(base.tint, added.tint, 1.0) == added.tint
}

expect css_of(Color.red.tint) == "rgb(242 38 60)"

test "each color is nearest to itself" (color: Color) { expect nearest_color(color.tint) == color }

// This is 71 from red and 79 from orange, though its three differences add up to less for orange.
expect nearest_color(tint_of(0xc05020)) == :red
