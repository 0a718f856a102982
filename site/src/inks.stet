// The ink that each generation draws in. Every fourth pigment is warm, since that's usually the
// generation that makes the journey south.
import shading { Rgb, srgb }
import ./rules/lineage { Generation }

// What a relay strings along a leg's line.
pub type Pattern = plain | beaded | barbed

// The patterns take turns round the color wheel, so pigments that look alike don't share one.
pub table Pigment | hex: u32 | pattern: Pattern {
  crimson         | 0xb5182c | :beaded
  viridian        | 0x00907c | :barbed
  indigo          | 0x2f42c4 | :barbed
  magenta         | 0xc020a4 | :plain
  vermilion       | 0xe8620c | :plain
  cerulean        | 0x1a7ce8 | :plain
  sap             | 0x15842a | :plain
  violet          | 0x6c38d0 | :beaded
  amber           | 0xc99400 | :barbed
  peacock         | 0x0088a4 | :beaded
  rose            | 0xe85890 | :barbed
  olive           | 0x747010 | :beaded
}

// Red, green and blue, as CSS has them.
pub data Ink { r: u8, g: u8, b: u8 }

// When the twelve pigments run out, they're mixed again, paler and then darker. That lasts about
// nine years, by when the first of them has long since faded from the map.
pub const ink_count = 36

pub fn ink_of(generation: Generation) -> Ink {
  number = (generation - 1) % ink_count
  (hex, round) = (Pigment.all[number % 12].hex, number / 12)
  Ink { r: mixed(hex >> 16, round), g: mixed(hex >> 8, round), b: mixed(hex, round) }
}

fn mixed(channel: u32, round: Int) -> u8 {
  level = Int(channel & 255)
  u8(match round {
    0 => level
    1 => level + (255 - level) / 7
    else => level * 7 / 8
  })
}

pub proof fn generations_have_different_inks(earlier: Generation, later: Generation) {
  require earlier < later < earlier + 36
  claim ink_of(earlier) != ink_of(later)
}

// ## For the shaders

fn Ink.color(self) -> Rgb { srgb((u32(@r) << 16) | (u32(@g) << 8) | u32(@b)) }

// The same hue, with its strongest channel at `top`, and a little white. This is worked out in a
// screen's own levels, since mixing linear light would shift the hue.
fn Ink.lit_to(self, top: Int) -> Ink {
  strongest = Int(max(@r, max(@g, @b)))
  [r, g, b] = [@r, @g, @b].map(level => u8(top * (strongest + 5 * Int(level)) / (6 * strongest)))
    else panic("three levels")
  Ink { r, g, b }
}

const colors: List<Rgb> = List.filled_by(ink_count, number => ink_of(number + 1).color())

const lights: List<Rgb> =
  List.filled_by(ink_count, number => ink_of(number + 1).lit_to(255).color())

const dim_lights: List<Rgb> =
  List.filled_by(ink_count, number => ink_of(number + 1).lit_to(180).color())

// The ink as the map draws it.
pub fn color_of(generation: Generation) -> Rgb { colors[(generation - 1) % ink_count] }

// The ink as a relay lights it, which is as bright as it can be.
pub fn light_of(generation: Generation) -> Rgb { lights[(generation - 1) % ink_count] }

// The same for the eldest's journey south, which came before the relay.
pub fn dim_light_of(generation: Generation) -> Rgb { dim_lights[(generation - 1) % ink_count] }

pub fn pattern_of(generation: Generation) -> Pattern { Pigment.all[(generation - 1) % 12].pattern }

// Whether red, green or blue differs by this many of a screen's 255 levels.
fn are_apart(one: Rgb, other: Rgb, levels: F32) -> Bool {
  gap = (one.to_srgb() - other.to_srgb()) * 255
  max(gap.r.abs(), max(gap.g.abs(), gap.b.abs())) >= levels
}

// Whether each generation in the first round of inks is apart from the next `count`.
fn stands_apart(shown: fn(Generation) -> Rgb, count: Int, levels: F32) -> Bool {
  every earlier in 1..=ink_count {
    every ahead in 1..=count { are_apart(shown(earlier), shown(earlier + ahead), levels) }
  }
}

// The prover can't work out a power, so the build works these out for it. Brightening makes the
// shades of a pigment alike, but no relay is long enough to have two of them.
const all_colors_differ = stands_apart(color_of, 35, 10)
const near_colors_stand_out = stands_apart(color_of, lineage.most_ancestors, 25)
const near_lights_stand_out = stands_apart(light_of, lineage.most_ancestors, 25)

// The first round can be told apart on the screen, and every later round is the same.
pub proof fn generations_look_different(generation: Generation, later: Generation) {
  require later % ink_count == generation % ink_count
  claim all_colors_differ and near_colors_stand_out and near_lights_stand_out
  claim identical(color_of(later), color_of(generation))
  claim identical(light_of(later), light_of(generation))
}

// ## Telling a relay's legs apart

// Where a color lies on a screen's color wheel, in degrees.
fn hue_of(color: Rgb) -> F32 {
  Rgb { r, g, b } = color.to_srgb()
  ((g - b) * 1.732).atan2(2 * r - g - b).to_degrees()
}

fn hue_gap(one: Rgb, other: Rgb) -> F32 {
  ((hue_of(one) - hue_of(other) + 540).floor_mod(360) - 180).abs()
}

// This is README.md's measure. Only the earlier of two legs can be dimmed.
fn legs_are_apart(earlier: Generation, later: Generation) -> Bool {
  pattern_of(earlier) != pattern_of(later)
    or [light_of(earlier), dim_light_of(earlier)].all(
      light => hue_gap(light, light_of(later)) >= 55
    )
}

const near_legs_are_apart = every earlier in 1..=ink_count {
  every ahead in 1..=lineage.most_ancestors { legs_are_apart(earlier, earlier + ahead) }
}

const legs_have_their_badges_hues = every generation in 1..=ink_count {
  [light_of(generation), dim_light_of(generation)].all(
    light => hue_gap(light, color_of(generation)) <= 3
  )
}

// That holds for a relay that starts in the first round of inks, and every later round is the same.
pub proof fn legs_can_be_told_apart(generation: Generation, later: Generation) {
  require later % ink_count == generation % ink_count
  claim near_legs_are_apart
  claim legs_have_their_badges_hues
  claim pattern_of(later) == pattern_of(generation)
  claim identical(dim_light_of(later), dim_light_of(generation))
}
