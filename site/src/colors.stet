// The colors that mean something. The long race is warm, the short one is cool, and anything purple
// is lost time. style.css has the same ones, for the legend.
import shading { Rgb, saturate, sqrt, srgb }
import ./field
import ./runner { Stride }
import ./track { Course }

// Three colors, for the numbers 0, a half and 1.
pub data Ramp { low: Rgb, middle: Rgb, high: Rgb }

// Mixing square roots makes steps that look even, where mixing light would favor the brighter end.
pub fn Ramp.at(self, share: F32) -> Rgb {
  lower = @low.map(sqrt).mix(@middle.map(sqrt), saturate(share * 2))
  root = lower.mix(@high.map(sqrt), saturate(share * 2 - 1))
  root * root
}

const warm = Ramp { low: srgb(0xffe94a), middle: srgb(0xff9417), high: srgb(0xf52a35) }
const cool = Ramp { low: srgb(0x6bffa8), middle: srgb(0x14c4ea), high: srgb(0x3358ff) }

pub const lost_time = Ramp { low: srgb(0x35206e), middle: srgb(0x62198c), high: srgb(0xd62bb4) }

// From a race's fastest runners to its slowest.
pub fn paces(course: Course) -> Ramp {
  if course == :long { warm } else { cool }
}

// It spans the paces of all but a few of the race's runners, which differ by a ratio.
pub fn of_pace(course: Course, stride: Stride) -> Rgb {
  paces(course).at(F32((field.pace_of(stride) / field.typical_pace(course)).ln() / 0.66 + 0.5))
}
