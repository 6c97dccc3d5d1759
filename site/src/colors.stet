// The colors that mean something. The long race is warm, the short one is cool, and anything purple
// is lost time. style.css has the same ones, for the legend.
import shading { Rgb, saturate, srgb }
import ./track { Course }

// Three colors, for the numbers 0, a half and 1.
pub data Ramp { low: Rgb, middle: Rgb, high: Rgb }

pub fn Ramp.at(self, share: F32) -> Rgb {
  @low.mix(@middle, saturate(share * 2)).mix(@high, saturate(share * 2 - 1))
}

const warm = Ramp { low: srgb(0xfff7a0), middle: srgb(0xffa51f), high: srgb(0xf5352c) }
const cool = Ramp { low: srgb(0xb6ffb0), middle: srgb(0x1fd6d0), high: srgb(0x2f66ff) }

// From a race's fastest runners to its slowest.
pub fn paces(course: Course) -> Ramp {
  if course == :long { warm } else { cool }
}
