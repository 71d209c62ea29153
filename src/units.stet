// Thicknesses are kept as whole microns, and shown in millimetres.

pub type Microns = Int where 0 <= it <= 100_000

// A thickness to the nearest 0.01 mm, digit by digit.
pub spec fn mm_digits(microns: Int) -> [u8] {
  rounded = microns + 5
  "{rounded / 1000}.{rounded / 100 % 10}{rounded / 10 % 10}".bytes
}

// The gauge is good to about 0.01 mm, so that's all that a reading shows.
pub fn mm(microns: Microns) -> Text {
  claim result.bytes == mm_digits(microns)

  hundredths = (microns + 5) / 10
  "{hundredths / 100}.{(hundredths % 100).zero_pad(2)}"
}

// For a figure that's compared with a limit, where rounding could seem to put it on the wrong side.
pub fn exact_mm(microns: Microns) -> Text { "{microns / 1000}.{(microns % 1000).zero_pad(3)}" }

expect exact_mm(5021) == "5.021"

// For a figure that the user gave. It has two decimals, or three if the third isn't 0.
pub fn given_mm(microns: Microns) -> Text {
  if microns % 10 == 0 { mm(microns) } else { exact_mm(microns) }
}

test given_mm {
  1   => "0.001"
  76  => "0.076"
  100 => "0.10"
  500 => "0.50"
}

test mm {
  0    => "0.00"
  1594 => "1.59"
  1595 => "1.60"
  4996 => "5.00"
}
