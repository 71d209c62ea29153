// The probe's datasheet: a 20 MHz transducer, an amplifier, a peak detector, and an 8-bit digitizer
// that records each shot in a capture memory.

pub type Picoseconds = Int where 0 <= it <= memory_size * sample_ps

pub const sample_ps = 5000  // The digitizer takes 200 million samples a second.
pub const memory_size = 2048

// The bus moves samples out of the capture memory a window at a time.
pub const window_size = 40
pub type Window = [i8; window_size]

// The echo of the probe's own face arrives at this address.
pub const face_address = 64
