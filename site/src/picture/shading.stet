// What paint looks like. Nothing here changes where any of it is.
import ../rules/color { Color, Pigment }

// Red, green and blue, each from 0 to 1.
pub data Rgb { r: F64, g: F64, b: F64 }
pub Rgb is vector

pub const paper = Rgb { r: 0.980, g: 0.965, b: 0.925 }

// A film of this many units hides about two thirds of the paper.
const hiding_units = 480.0

// The units of each pigment at one point.
pub type Mix = [F64; 4]

table masstone(pigment: Pigment) -> Rgb {
  :blue   => Rgb { r: 0.07, g: 0.40, b: 0.76 }
  :rose   => Rgb { r: 0.89, g: 0.13, b: 0.40 }
  :yellow => Rgb { r: 1.00, g: 0.82, b: 0.10 }
  :black  => Rgb { r: 0.13, g: 0.13, b: 0.15 }
}

// How strongly each pigment soaks up light. These add up when pigments are mixed, which is why
// blue and yellow make green.
const absorbances: List<Rgb> = Pigment.all.map(pigment => {
  tone = masstone(pigment)
  Rgb { r: tone.r.ln(), g: tone.g.ln(), b: tone.b.ln() }
})

pub fn units_of(mix: Mix) -> F64 { mix[0] + mix[1] + mix[2] + mix[3] }

// From 0 for no paint to 1 for a solid coat.
pub fn density(units: F64) -> F64 { 1.0 - (-units / hiding_units).exp() }

// The color of a mix on a background. Its hue depends only on its proportions, so a copy keeps its
// hue as it fades.
pub fn tint(background: Rgb, mix: Mix, strength: F64) -> Rgb {
  units = units_of(mix)
  if units == 0.0 { return background }
  var absorbed = Rgb { r: 0.0, g: 0.0, b: 0.0 }
  for index, absorbance in absorbances { absorbed += absorbance * mix[index] }
  absorbed = absorbed * (strength / units)
  Rgb {
    r: background.r * absorbed.r.exp(),
    g: background.g * absorbed.g.exp(),
    b: background.b * absorbed.b.exp(),
  }
}

pub fn Rgb.toward(self, other: Rgb, amount: F64) -> Rgb { self + (other - self) * amount }

// Red, green, blue and opacity, as a canvas takes them.
pub fn Rgb.bytes(self, opacity: F64 = 1.0) -> [u8; 4] {
  [byte(@r), byte(@g), byte(@b), byte(opacity)]
}

fn byte(level: F64) -> u8 { u8((level * 255.0 + 0.5).to_int_clamped(0, 255)) }

// How a full coat of a color looks on the paper.
pub fn swatch(color: Color) -> Rgb {
  tint(paper, [F64(color.blue), F64(color.rose), F64(color.yellow), F64(color.black)], 1.0)
}

expect swatch(:cobalt).bytes() == [17, 98, 179, 255]
expect swatch(:leaf).g > swatch(:leaf).r > swatch(:leaf).b
expect tint(paper, [0.0; 4], 1.0) == paper
