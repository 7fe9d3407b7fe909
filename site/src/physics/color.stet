// Colors that mix as paint does, so that blue and yellow make green.

// A tint holds how strongly a paint absorbs red, green and blue light, in ten bits each. Mixing
// averages those. It's one number so that a card's worth of them is compact.
pub type Tint = u32

pub data Rgb { red: u8, green: u8, blue: u8 }

const strongest = 1023

// The strongest tint still reflects this much light, out of 255.
const darkest = 10.0

const light_left: List<u8> = List.filled_by(strongest + 1, absorption => {
  u8(
    (255.0 * (darkest / 255.0).pow(F64(absorption) / F64(strongest))).round().to_int_clamped(0, 255)
  )
})

fn absorption_of(light: u32) -> u32 {
  share = (max(F64(light), darkest) / 255.0).ln() / (darkest / 255.0).ln()
  u32((share * F64(strongest)).round().to_int_clamped(0, strongest))
}

// Reads a color that's written as 0xRRGGBB.
pub fn tint_of(hex: u32) -> Tint {
  (absorption_of((hex >> 16) & 255) << 20)
    | (absorption_of((hex >> 8) & 255) << 10)
    | absorption_of(hex & 255)
}

pub fn rgb_of(tint: Tint) -> Rgb {
  Rgb {
    red: light_left[channel(tint, 20)],
    green: light_left[channel(tint, 10)],
    blue: light_left[channel(tint, 0)],
  }
}

pub fn css_of(tint: Tint) -> Text {
  rgb = rgb_of(tint)
  "rgb({rgb.red} {rgb.green} {rgb.blue})"
}

// The mixture in which `share`, from 0 to 1, is the added tint.
pub fn mix(base: Tint, added: Tint, share: F64) -> Tint {
  if share >= 1.0 or base == added { return added }
  (mix_channel(base, added, share, 20) << 20)
    | (mix_channel(base, added, share, 10) << 10)
    | mix_channel(base, added, share, 0)
}

type Shift = u32 where it <= 20

fn channel(tint: Tint, shift: Shift) -> u32 { (tint >> shift) & strongest }

fn mix_channel(base: Tint, added: Tint, share: F64, shift: Shift) -> u32 {
  (from, to) = (F64(channel(base, shift)), F64(channel(added, shift)))
  u32((from + (to - from) * share + 0.5).to_int_clamped(0, strongest))
}

// The bottles on the shelf.
pub table Color | label: Str | tint: Tint {
  red           | "Red"      | tint_of(0xf2263c)
  orange        | "Orange"   | tint_of(0xff801a)
  yellow        | "Yellow"   | tint_of(0xffd814)
  green         | "Green"    | tint_of(0x22c060)
  sky           | "Sky"      | tint_of(0x1cc4ec)
  blue          | "Blue"     | tint_of(0x1668e0)
  violet        | "Violet"   | tint_of(0x8238dc)
  pink          | "Pink"     | tint_of(0xff4aa8)
  white         | "White"    | tint_of(0xffffff)
  black         | "Black"    | tint_of(0x1c1a2c)
}

// The color on the shelf that's nearest to a tint, by straight-line distance in red, green and
// blue.
pub fn nearest_color(tint: Tint) -> Color {
  claim every other: Color {
    squared_gap(tint, result.tint) <= squared_gap(tint, other.tint)
  }

  Color.all.min_by(color => squared_gap(tint, color.tint)) else panic("the shelf isn't empty")
}

fn squared_gap(one: Tint, other: Tint) -> Int {
  (a, b) = (rgb_of(one), rgb_of(other))
  (red, green, blue) = (Int(a.red) - b.red, Int(a.green) - b.green, Int(a.blue) - b.blue)
  red * red + green * green + blue * blue
}

pub const paper: Tint = tint_of(0xfaf4e6)
