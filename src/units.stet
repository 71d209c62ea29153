// Thicknesses are kept as whole microns, and shown in millimetres.

pub type Microns = Int where 0 <= it <= 100_000

// A thickness to the nearest 0.01 mm, digit by digit.
pub spec fn mm_digits(microns: Int) -> [u8] {
  rounded = microns + 5
  "{rounded / 1000}.{rounded / 100 % 10}{rounded / 10 % 10}".bytes
}

// The gauge is good to about 0.01 mm, so that's all that a reading shows.
pub fn mm(microns: Microns) -> Text {
  claim result.bytes == mm_digits(microns)

  hundredths = (microns + 5) / 10
  "{hundredths / 100}.{(hundredths % 100).zero_pad(2)}"
}

// For a figure that's compared with a limit, where rounding could seem to put it on the wrong side.
pub fn exact_mm(microns: Microns) -> Text { "{microns / 1000}.{(microns % 1000).zero_pad(3)}" }

expect exact_mm(5021) == "5.021"

test mm {
  0    => "0.00"
  1594 => "1.59"
  1595 => "1.60"
  4996 => "5.00"
}
