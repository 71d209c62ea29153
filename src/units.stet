// Thicknesses are kept as whole microns, and shown in millimetres.

pub type Microns = Int where 0 <= it <= 100_000
