// The ink that each generation draws in. Every fourth one is warm, since that's usually the
// generation that makes the journey south.
import shading { Rgb, srgb }
import ./rules/lineage { Generation }

pub table Ink | hex: u32 {
  crimson     | 0xb5182c
  viridian    | 0x00907c
  indigo      | 0x2f42c4
  magenta     | 0xc020a4
  vermilion   | 0xe8620c
  cerulean    | 0x0f86d8
  bottle      | 0x11602e
  violet      | 0x6c38d0
  amber       | 0xc99400
  slate       | 0x1c5470
  rose        | 0xe8487c
  walnut      | 0x6b3a1c
}

// The inks are used again after three years or so, when their last lines have long since faded.
pub fn ink_of(generation: Generation) -> Ink { Ink.all[(generation - 1) % Ink.all.size] }

pub proof fn twelve_generations_have_twelve_colors(earlier: Generation, later: Generation) {
  require earlier < later < earlier + 12
  claim ink_of(earlier).hex != ink_of(later).hex
}

const colors: List<Rgb> = Ink.all.map(ink => srgb(ink.hex))

pub fn Ink.color(self) -> Rgb { colors[Int(self)] }

// Its red, green and blue, for CSS.
pub fn Ink.channels(self) -> (u32, u32, u32) { (@hex >> 16, (@hex >> 8) & 255, @hex & 255) }
