// The program's colors. Pictures are drawn so that their glyphs alone can be read, for a terminal
// with no color. The greens and browns are strong enough not to turn gray on one with 256.
import colors { ColorSupport }
import extra/tui { Color, Style }
import ./wood { Cover, Species }

pub data Paint { red: u8, green: u8, blue: u8 }

fn rgb(red: u8, green: u8, blue: u8) -> Paint { Paint { red, green, blue } }

pub const black = rgb(0, 0, 0)
pub const white = rgb(255, 255, 255)
pub const field = rgb(30, 30, 36)
pub const brass = rgb(255, 205, 70)

pub const haze = rgb(18, 58, 40)
pub const litter = rgb(92, 66, 8)
pub const fern = rgb(40, 160, 0)
pub const sunlight = rgb(255, 232, 180)

pub const counted = Style { ..white.on(rgb(30, 110, 230)), bold: true }
pub const warning = Style { color: :yellow }
pub const heading = Style { bold: true }
pub const quiet = Style { dim: true }

pub table floor(cover: Cover) -> Paint {
  :old_pine    => rgb(8, 80, 76)
  :oak_wood    => rgb(28, 98, 14)
  :young_birch => rgb(96, 116, 44)
  :cutover     => rgb(128, 88, 22)
}

pub table bark(species: Species) -> Paint {
  :pine  => rgb(168, 94, 56)
  :oak   => rgb(146, 116, 78)
  :birch => rgb(232, 228, 214)
}

// With 16 colors, two trunks that touch can look like one wide one. The glyphs alone are truer.
pub fn usable(offered: ColorSupport) -> ColorSupport {
  if offered is :ansi16 { :no_color } else { offered }
}

// Moves this color toward another, by a share from 0 to 1.
pub fn Paint.toward(self, other: Paint, share: F64) -> Paint {
  rgb(mix(@red, other.red, share), mix(@green, other.green, share), mix(@blue, other.blue, share))
}

fn mix(from: u8, to: u8, share: F64) -> u8 {
  u8((F64(from) + (F64(to) - F64(from)) * share).round().to_int_clamped(0, 255))
}

pub fn Paint.color(self) -> Color { :rgb(@red, @green, @blue) }

pub fn Paint.on(self, background: Paint) -> Style {
  Style { color: @color(), background: background.color() }
}

test "mixing runs from one color to the other" {
  expect black.toward(brass, 0.0) == black and black.toward(brass, 1.0) == brass
  expect black.toward(white, 0.2) == rgb(51, 51, 51)
}
