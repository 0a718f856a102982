test "the pigments come round darker, then paler, and then as they were" {
  expect ink_of(5) == Ink { r: 232, g: 98, b: 12 }
  expect ink_of(17) == Ink { r: 185, g: 78, b: 9 }
  expect ink_of(29) == Ink { r: 235, g: 124, b: 52 }
  expect ink_of(41) == ink_of(5)
  expect color_of(41) == srgb(0xe8620c) and color_of(17) == srgb(0xb94e09)
}
