// The color of a film at each thickness.

pub data Color { red: F64, green: F64, blue: F64 }

// `ink` is a color for text that's written on the band.
pub table Band | units: Str | fill: Literal | ink: Literal {
  black        | "1"        | "#0d0b18"     | "#ffffff"
  gold         | "2"        | "#f8c445"     | "#1b1026"
  magenta      | "3"        | "#e246b0"     | "#1b1026"
  green        | "4"        | "#35cf8d"     | "#1b1026"
  blue         | "5"        | "#6fa8ff"     | "#1b1026"
  pearl        | "6+"       | "#e9e4f7"     | "#1b1026"
}

pub table band_of(thickness: Int) -> Band {
  0..=1 => :black
  2     => :gold
  3     => :magenta
  4     => :green
  5     => :blue
  else  => :pearl
}

// Each band is flat around its whole number, so that a patch is plainly one color. Between them
// come narrow fringes like a real film's, such as the violet and cyan between magenta and green.
const stops: List<(F64, Color)> = [
  (0.0, read_color(Band.black.fill)),
  (1.25, read_color(Band.black.fill)),
  (1.45, read_color("#59607f")),
  (1.62, read_color("#f3efe2")),
  (1.8, read_color("#fcdc7c")),
  (2.0, read_color(Band.gold.fill)),
  (2.25, read_color("#f8ab35")),
  (2.5, read_color("#f4713f")),
  (2.75, read_color("#ee4a8e")),
  (3.0, read_color(Band.magenta.fill)),
  (3.2, read_color("#c440c6")),
  (3.38, read_color("#7347e0")),
  (3.54, read_color("#2f86e8")),
  (3.74, read_color("#22c4b4")),
  (4.0, read_color(Band.green.fill)),
  (4.22, read_color("#6fdc78")),
  (4.42, read_color("#e6e884")),
  (4.6, read_color("#f2a0c8")),
  (4.78, read_color("#9a9dfb")),
  (5.0, read_color(Band.blue.fill)),
  (5.25, read_color("#7cc6fb")),
  (5.5, read_color("#a6f0d8")),
  (5.75, read_color("#f8dbe6")),
  (6.0, read_color(Band.pearl.fill)),
  (6.5, read_color("#d2f1ea")),
  (7.0, read_color(Band.pearl.fill)),
]

pub fn color_at(thickness: F64) -> Color {
  for index in 1..stops.size {
    (thin, thin_color) = stops[index - 1]
    (thick, thick_color) = stops[index]
    if thickness < thick {
      return thin_color.mixed(thick_color, (thickness - thin) / (thick - thin))
    }
  }

  stops[stops.size - 1].1
}

fn Color.mixed(self, other: Color, share: F64) -> Color {
  Color {
    red: @red + (other.red - @red) * share,
    green: @green + (other.green - @green) * share,
    blue: @blue + (other.blue - @blue) * share,
  }
}

fn read_color(hex: Str) -> Color {
  bits = hex[1..].parse_digits(16) else panic("a color is written in hex")
  Color { red: F64(bits >> 16), green: F64((bits >> 8) & 255), blue: F64(bits & 255) }
}
