// Every color is mixed from four pigments, so wet marks blend when a roller gathers them.

pub type Pigment = blue | rose | yellow | black

// The columns are percentages.
pub table Color | label: Str  | blue: Int | rose: Int | yellow: Int | black: Int {
  midnight      | "Midnight"  | 62        | 10        | 0           | 28
  cobalt        | "Cobalt"    | 100       | 0         | 0           | 0
  teal          | "Teal"      | 68        | 0         | 32          | 0
  leaf          | "Leaf"      | 32        | 0         | 68          | 0
  sunflower     | "Sunflower" | 0         | 0         | 100         | 0
  marigold      | "Marigold"  | 0         | 26        | 74          | 0
  vermilion     | "Vermilion" | 0         | 66        | 34          | 0
  raspberry     | "Raspberry" | 0         | 100       | 0           | 0
  plum          | "Plum"      | 28        | 72        | 0           | 0
  soot          | "Soot"      | 0         | 0         | 0           | 100
}

claim every color: Color { color.blue + color.rose + color.yellow + color.black == 100 }

pub fn Color.percent_of(self, pigment: Pigment) -> Int {
  match pigment {
    :blue => @blue
    :rose => @rose
    :yellow => @yellow
    :black => @black
  }
}
