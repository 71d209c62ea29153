import ./rig { one_spot_bench, only_spot, sound_site }
import ./sim/acoustics { Site }

fn train_at(site: Site, seed: u32 = 1) -> Train {
  :train(train) = sound_site(site, seed) else panic("this site has echoes")
  train
}

fn Echo.level(self) -> Int { @samples.map(level => Int(level).abs()).max() else 0 }

test "sound metal gives three intervals of its round trip" (seed: u32) {
  intervals = train_at(Site { metal: 1580, paint: 120 }, seed).intervals
  expect intervals.size == 3
  expect intervals.all(interval => (interval - 502_000).abs() <= 500)
}

test "the gain rises with depth, so that fading echoes come out level" {
  train = train_at(Site { metal: each(800, 1600, 5000), paint: 60, roughness: each(0, 15) })
  expect train.curve.slope > 0
  expect train.echoes.size == 4
  expect train.echoes.all(echo => 60 <= echo.level() < 127)
}

test "a pitted back needs a steeper ramp" {
  expect train_at(Site { metal: 1600, roughness: 30 }).curve.slope
    > 2 * train_at(Site { metal: 1600 }).curve.slope
}

test "without a back echo contact counts as poor, and very thin metal is too close" {
  expect sound_site(Site { metal: 1600, paint: 120, contact: 0 }) is :poor_contact
  expect sound_site(Site { metal: 1600, paint: 600 }) is :poor_contact
  expect sound_site(Site { metal: 1600, paint: 300, roughness: 100 }) is :poor_contact
  expect sound_site(Site { metal: 8000, paint: 300 }) is :poor_contact
  expect sound_site(Site { metal: 400, paint: 120 }) is :too_close
}

test "four short windows are moved from sound metal, and none from a dry spot" {
  for (contact, samples) in [(100, 160), (0, 0)] {
    var bench = one_spot_bench(Site { metal: 6000, contact })
    _ = with Probe = edit bench { sound(only_spot) }
    expect bench.samples_moved == samples
  }
}

// Sounds bare metal whose first four peaks are given, so that each limit can be met exactly.
fn sound_peaks(face: i8, surface: i8, back: i8, spacing: Int = 100, between: i8 = 0) -> Sounding {
  with Probe = one_spot_bench(Site { metal: 1580 }) {
    with Probe = ScriptedPeaks {
      script: [
        Peak { address: 64, level: face },
        Peak { address: 64, level: surface },
        Peak { address: 64 + spacing, level: back },
        Peak { address: 79, level: between },
      ],
    } {
      sound(only_spot)
    }
  }
}

type ScriptedPeaks { script: List<Peak>, shots: Size = 0 }

ScriptedPeaks is Probe {
  forward place, set_gain, set_gate, transfer

  fn fire(edit self) {
    @shots += 1
    Probe.fire()
  }

  fn peak(self) -> Peak { @script.get(@shots - 1) else Probe.peak() }
}

test "contact is poor if the surface's echo is weak or inverted" {
  expect sound_peaks(face: 0, surface: 45, back: -50) is :train(_)
  expect sound_peaks(face: 0, surface: each(44, 0, -100), back: -50) is :poor_contact
}

test "contact is poor if the face's echo is four fifths of the surface's" {
  expect sound_peaks(face: -39, surface: 50, back: -50) is :train(_)
  expect sound_peaks(face: -40, surface: 50, back: -50) is :poor_contact
}

test "contact is poor if the back echo is faint or upright" {
  expect sound_peaks(face: 0, surface: 70, back: -8) is :train(_)
  expect sound_peaks(face: 0, surface: 70, back: each(-7, 50)) is :poor_contact
}

test "crowded echoes are too close to time, or poor contact if the face is heard as well" {
  expect sound_peaks(face: -16, surface: 70, back: -50, spacing: 31) is :train(_)
  expect sound_peaks(face: -15, surface: 70, back: -50, spacing: 30) is :too_close
  expect sound_peaks(face: -16, surface: 70, back: -50, spacing: 30) is :poor_contact
  expect sound_peaks(face: 0, surface: 70, back: -60, between: 19) is :train(_)
  expect sound_peaks(face: 0, surface: 70, back: -60, between: each(20, -20)) is :too_close
  expect sound_peaks(face: 0, surface: 70, back: -20, between: 11) is :train(_)
  expect sound_peaks(face: 0, surface: 70, back: -20, between: 12) is :too_close
}

test "crowded echoes may be upright, but have to be heard" {
  expect sound_peaks(face: 0, surface: 70, back: each(8, -8), spacing: 30) is :too_close
  expect sound_peaks(face: 0, surface: 70, back: each(7, -7), spacing: 30) is :poor_contact
  expect sound_peaks(face: -16, surface: 70, back: 50, spacing: 30) is :poor_contact
  expect sound_peaks(face: 0, surface: 70, back: 60, between: 20) is :too_close
  expect sound_peaks(face: 0, surface: 70, back: 60, between: 19) is :poor_contact
}
