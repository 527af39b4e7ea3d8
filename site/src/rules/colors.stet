pub data Color { red: u8, green: u8, blue: u8 }

pub fn rgb(red: u8, green: u8, blue: u8) -> Color { Color { red, green, blue } }

pub const black = rgb(0, 0, 0)

// The sky behind the kites is white, so its afterimage is the black that a picture starts from.
pub const sky = rgb(255, 255, 255)

pub fn Color.opposite(self) -> Color {
  // A color and its opposite add up to white.
  claim result.red + @red == 255 and result.green + @green == 255 and result.blue + @blue == 255

  rgb(255 - @red, 255 - @green, 255 - @blue)
}

pub fn Color.brightness(self) -> u8 {
  claim result >= @red and result >= @green and result >= @blue
  claim result == @red or result == @green or result == @blue

  max(@red, max(@green, @blue))
}

pub fn Color.css(self) -> Text { "rgb({@red} {@green} {@blue})" }

// The colors that kites come in. `leaves` is what a person would call the opposite.
pub table Dye | color: Color      | leaves: Str {
  teal        | rgb(0, 190, 185)  | "red"
  blue        | rgb(0, 35, 200)   | "yellow"
  magenta     | rgb(215, 35, 185) | "green"
  gold        | rgb(200, 140, 0)  | "blue"
  green       | rgb(60, 165, 0)   | "violet"
  red         | rgb(225, 15, 25)  | "aqua"
  black       | rgb(15, 15, 25)   | "white"
}

expect sky.opposite() == black
expect Dye.teal.color.opposite() == rgb(255, 65, 70)
