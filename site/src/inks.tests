test "the pigments come round paler, then darker, and then as they were" {
  expect ink_of(5) == Ink { r: 232, g: 98, b: 12 }
  expect ink_of(17) == Ink { r: 235, g: 120, b: 46 }
  expect ink_of(29) == Ink { r: 203, g: 85, b: 10 }
  expect ink_of(41) == ink_of(5)
  expect color_of(41) == srgb(0xe8620c) and color_of(17) == srgb(0xeb782e)
}
