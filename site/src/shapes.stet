// The stamps. Each is three SVG paths in a square of 100: a body in the chosen color, trimmings in
// a second color, and lines that are gouged out of both.
import ./rules/color { Color }

pub const side = 100.0
pub const gouge_width = 3.6

pub table Shape | label: Str {
  goose         | "Goose"
  fish          | "Fish"
  boat          | "Boat"
  flower        | "Flower"
  sprig         | "Sprig"
  star          | "Star"
}

pub data Carving { body: Text, trimmings: Text, gouges: Text }

pub fn Shape.carving(self) -> Carving {
  match self {
    :goose => Carving {
      body: "M4 52C11 58 20 57 30 53C42 48 54 50 61 54C67 48 63 34 63 18C63 8 68 2 75 2"
        + "C80 2 83 6 85 9L84 16C79 17 73 16 72 21C71 34 81 47 81 61C81 75 66 83 48 83"
        + "C28 83 10 73 4 52Z",
      trimmings: "M85 7L99 14L84 17ZM39 82L44 83L39 93L47 99L31 98L34 92Z"
        + "M53 83L58 82L62 92L74 91L59 99Z",
      gouges: "M24 63C33 75 54 77 65 64M37 61C43 66 50 66 55 62M76 9h.1",
    }
    :fish => Carving {
      body: "M24 50C36 30 52 25 65 27C80 29 92 40 98 51C91 63 79 72 64 73C50 74 35 68 24 50Z",
      trimmings: "M27 50C20 58 12 68 2 70C8 56 8 44 2 30C12 32 20 42 27 50Z"
        + "M42 31C44 22 44 17 42 12C54 13 64 19 69 27C60 25 50 27 42 31Z"
        + "M48 71C54 73 60 74 66 73C62 80 55 85 47 86C49 81 49 76 48 71Z",
      gouges: "M73 36C67 45 67 55 73 64M83 46h.1M58 38q-7 6 0 12q-7 6 0 12M45 44q-7 6 0 12",
    }
    :boat => Carving {
      body: "M4 72H97C93 84 86 92 78 94H22C13 91 7 82 4 72ZM47 14V66H12C28 52 40 34 47 14Z",
      trimmings: "M53 20C72 30 84 48 86 66H53C58 51 58 35 53 20ZM47 1V12L29 7Z",
      gouges: "M32 82h.1M50 82h.1M68 82h.1",
    }
    :flower => Carving {
      body: "M26 8L40 21L50 2L60 21L74 8C81 34 73 55 50 55C27 55 19 34 26 8Z",
      trimmings: "M47 57H53V84C58 70 70 62 87 60C84 82 70 94 53 96V99H47V96C30 94 16 82 13 60"
        + "C30 62 42 70 47 84Z",
      gouges: "M40 22C37 32 39 41 44 47M60 22C63 32 61 41 56 47",
    }
    :sprig => Carving {
      body: "M2 48H70C76 39 88 40 99 50C88 60 76 61 70 52H2Z"
        + "M10 48C8 30 18 18 35 14C38 32 28 44 10 48ZM40 48C40 32 50 22 67 20C68 36 58 46 40 48Z"
        + "M24 52C42 56 52 68 49 86C32 82 22 70 24 52Z",
      trimmings: "M59 68a7 7 0 1 0 14 0a7 7 0 1 0-14 0M72 79a6 6 0 1 0 12 0a6 6 0 1 0-12 0"
        + "M4 66a6 6 0 1 0 12 0a6 6 0 1 0-12 0",
      gouges: "M17 39L28 24M48 41L59 29M31 61L42 76",
    }
    :star => Carving {
      body: "M50 3L63 35L98 38L71 61L80 95L50 76L20 95L29 61L2 38L37 35Z",
      trimmings: "M74 17a5 5 0 1 0 10 0a5 5 0 1 0-10 0M16 17a5 5 0 1 0 10 0a5 5 0 1 0-10 0"
        + "M45 92a5 5 0 1 0 10 0a5 5 0 1 0-10 0",
      gouges: "M50 53V32M50 53L70 47M50 53L62 69M50 53L38 69M50 53L30 47",
    }
  }
}

// A shape that's ready to print. Its size is in cells.
pub data Block { shape: Shape, color: Color, size: Int }

pub fn Block.trimming_color(self) -> Color {
  match (@shape, @color) {
    (:flower, :leaf | :teal) => :midnight
    (:flower, _) => :leaf
    (_, :sunflower | :marigold | :vermilion) => :teal
    else => :marigold
  }
}
