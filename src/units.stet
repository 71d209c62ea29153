// Thicknesses are kept as whole microns, and shown in millimetres.

pub type Microns = Int where 0 <= it <= 100_000

// The gauge is good to about 0.01 mm, so that's all that is shown.
pub fn mm(microns: Microns) -> Text {
  hundredths = (microns + 5) / 10
  "{hundredths / 100}.{(hundredths % 100).zero_pad(2)}"
}

test mm {
  0    => "0.00"
  1594 => "1.59"
  1595 => "1.60"
  4996 => "5.00"
}
