test "the pigments come round paler, then darker, and then as they were" {
  expect ink_of(5) == Ink { r: 232, g: 98, b: 12 }
  expect ink_of(17) == Ink { r: 235, g: 120, b: 46 }
  expect ink_of(29) == Ink { r: 203, g: 85, b: 10 }
  expect ink_of(41) == ink_of(5)
  expect color_of(41) == srgb(0xe8620c) and color_of(17) == srgb(0xeb782e)
}

// A shader's color, as CSS has it.
fn on_screen(color: Rgb) -> Ink {
  levels = color.to_srgb() * 255
  [r, g, b] = [levels.r, levels.g, levels.b].map(level => u8(level.round().to_int_clamped(0, 255)))
    else panic("three levels")
  Ink { r, g, b }
}

test "the map draws each generation in the ink that the panel gives it" {
  generation = each(1..=80)
  expect on_screen(color_of(generation)) == ink_of(generation)
}

test "a relay lights each generation in a bright ink of its own hue" {
  generation = each(1..=80)
  (ink, light) = (ink_of(generation), on_screen(light_of(generation)))
  expect max(light.r, max(light.g, light.b)) == 255
  expect (light.r < light.g, light.g < light.b, light.b < light.r)
    == (ink.r < ink.g, ink.g < ink.b, ink.b < ink.r)
}

test "generations 5 and 12 can share a relay, and aren't both lit orange" {
  expect on_screen(light_of(5)) == Ink { r: 255, g: 132, b: 53 }
  expect on_screen(light_of(12)).g > 200
}
