// The ink that each generation draws in. Every fourth pigment is warm, since that's usually the
// generation that makes the journey south.
import shading { Rgb, srgb }
import ./rules/lineage { Generation }

pub table Pigment | hex: u32 {
  crimson         | 0xb5182c
  viridian        | 0x00907c
  indigo          | 0x2f42c4
  magenta         | 0xc020a4
  vermilion       | 0xe8620c
  cerulean        | 0x1a7ce8
  sap             | 0x15842a
  violet          | 0x6c38d0
  amber           | 0xc99400
  peacock         | 0x0088a4
  rose            | 0xe8487c
  sienna          | 0x964414
}

// Red, green and blue, as CSS has them.
pub data Ink { r: u8, g: u8, b: u8 }

// When the twelve pigments run out, they're mixed again, paler and then darker. That lasts about
// nine years, by when the first of them has long since faded from the map.
pub const ink_count = 36

pub fn ink_of(generation: Generation) -> Ink {
  number = (generation - 1) % ink_count
  (hex, round) = (Pigment.all[number % 12].hex, number / 12)
  Ink { r: mixed(hex >> 16, round), g: mixed(hex >> 8, round), b: mixed(hex, round) }
}

fn mixed(channel: u32, round: Int) -> u8 {
  level = Int(channel & 255)
  u8(match round {
    0 => level
    1 => level + (255 - level) / 7
    else => level * 7 / 8
  })
}

pub proof fn generations_have_different_inks(earlier: Generation, later: Generation) {
  require earlier < later < earlier + 36
  claim ink_of(earlier) != ink_of(later)
}

const colors: List<Rgb> = List.filled_by(ink_count, number => {
  ink = ink_of(number + 1)
  srgb((u32(ink.r) << 16) | (u32(ink.g) << 8) | u32(ink.b))
})

// The same ink, for a shader.
pub fn color_of(generation: Generation) -> Rgb { colors[(generation - 1) % ink_count] }
