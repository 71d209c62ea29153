// These tests take readings of simulated metal, and compare them with what's really there.
import ./probe { Probe, Window, WindowStart }
import ./rig { one_spot_bench, only_spot, sound_site }
import ./sim/acoustics { Percent, Site }
import ./sketch { exact }

type Metal = Int where 50 <= it <= 8000
type Measurable = Int where 520 <= it <= 6200
type AnyPaint = Int where 0 <= it <= 700  // This goes well beyond what the probe is made for.
type Roughness = Int where 0 <= it <= 100

fn read_site(site: Site, seed: u32 = 1) -> Reading { interpret(sound_site(site, seed), exact) }

// Pits make the thickness itself uncertain, by half their height.
fn is_honest(reading: Reading, site: Site) -> Bool {
  :thickness(metal) = reading else return true
  (metal - site.metal).abs() <= 10 + site.roughness / 2
}

test "smooth metal is measured to 0.01 mm under any paint" (metal: Measurable, seed: u32) {
  for paint in 0..=340 by 20 {
    expect read_site(Site { metal, paint }, seed) is :thickness(read) and (read - metal).abs() <= 10
  }
}

test "a thickness is right or isn't given" (
  metal: Metal,
  paint: AnyPaint,
  roughness: Roughness,
  contact: Percent,
  seed: u32,
) {
  site = Site { metal, paint, roughness, contact }
  expect is_honest(read_site(site, seed), site)
}

test "metal too thin to time never reads as a multiple of its thickness" {
  for metal in 50..=520 by 5 {
    for paint in 0..=340 by 20 {
      site = Site { metal, paint }
      expect is_honest(read_site(site), site)
    }
  }
}

// This leaves out paint of about half a cycle, under which NOTES.md lets such metal be unmeasured.
test "under a well seated probe, metal too thin to time is doubtful and not unmeasured" {
  contact = each(88, 100)
  for metal in 100..=440 by 2 {
    for paint in [0, 10, 50, 60, 80, 120, 160, 200, 250] {
      expect read_site(Site { metal, paint, contact }) == :doubtful(:too_close)
    }
  }
}

test "0.195 mm isn't tripled when the paint's ring cancels its second echo" {
  site = Site { metal: 195, paint: 176, roughness: 5, contact: each(66, 80, 100) }
  for seed in 0..500 { expect read_site(site, u32(seed)) is not :thickness(_) }
}

// Here the paint's ring lands on the next back echo, which the pits have made nearly as faint.
// These are among the worst of 200 million such spots, and NOTES.md lets them have a thickness.
test "pitted metal under paint of the same round trip reads within 0.04 mm" {
  (site, seed) = each(
    (Site { metal: 502, paint: 191, roughness: 42, contact: 91 }, u32(659_236)),
    (Site { metal: 471, paint: 187, roughness: 45, contact: 89 }, u32(631_395)),
    (Site { metal: 830, paint: 300, roughness: 45, contact: 90 }, u32(255_548)),
  )
  expect read_site(site, seed) is :thickness(read) and (read - site.metal).abs() <= 40
}

test "a probe that's no more than half wet leaves the spot unmeasured" (metal: Metal, seed: u32) {
  for contact in 0..=50 by 10 {
    for paint in 0..=340 by 20 {
      expect read_site(Site { metal, paint, contact }, seed) is :unmeasured
    }
  }
}

// These are among the few such spots that get a thickness, which NOTES.md allows.
test "a probe that's just over half wet can still give a true thickness" {
  (site, seed) = each(
    (Site { metal: 2352, paint: 11, roughness: 9, contact: 54 }, u32(6811)),
    (Site { metal: 1663, paint: 11, roughness: 8, contact: 52 }, u32(1_626_341)),
  )
  expect read_site(site, seed) is :thickness(read) and (read - site.metal).abs() <= 10
}

test "a half-dry probe's own echo isn't taken for the surface of very thin metal" {
  for metal in 50..=200 by 10 {
    for paint in 0..=60 by 5 {
      expect read_site(Site { metal, paint, contact: 50 }) is :unmeasured
    }
  }
}

test "paint of half a cycle doesn't make good contact look poor, nor thinner paint the reverse" {
  for seed in 0..1000 {
    expect read_site(Site { metal: 600, paint: 26, contact: 88 }, u32(seed)) is :thickness(_)
    expect read_site(Site { metal: 108, paint: 8, contact: 50 }, u32(seed)) is :unmeasured
  }
}

test "pitting makes a spot doubtful, by fading its echoes or scattering their intervals" {
  readings = List.filled_by(
    200,
    seed => read_site(Site { metal: 1600, roughness: 30 + seed % 12 }, u32(seed)),
  )
  expect readings.has(:doubtful(:too_few))
  expect readings.has(:doubtful(:disagreeing))
  expect not readings.has(:unmeasured)
}

// A doubt may just say what was heard. If it blames the metal, one of its causes has to be true.
fn is_fair(doubt: Doubt, site: Site) -> Bool {
  not doubt.meaning.contains("metal")
    or (doubt.meaning.contains("under 0.5 mm") and site.metal < 520)
    or (doubt.meaning.contains("deeply pitted") and site.roughness >= 30)
}

// This spans the metal, the paint and the pits that a panel can have.
test "a doubt that blames the metal gives a cause that's really there" {
  var seed: u32 = 0, thick_but_too_close = 0, misexplained = List<Site>()
  for metal in 100..=5000 by 10 {
    for paint in 0..=300 by 10 {
      for roughness in [0, 15, 29, 40, 44, 45] {
        seed += 1
        site = Site { metal, paint, roughness }
        :doubtful(doubt) = read_site(site, seed) else continue
        if not is_fair(doubt, site) { misexplained.push(site) }
        if metal > 1000 and doubt is :too_close { thick_but_too_close += 1 }
      }
    }
  }

  expect misexplained == []
  expect thick_but_too_close > 0  // These are rare, so make sure that the sweep reaches some.
}

// The worst that noise could do: one of the windows holds a perfect echo, `shift` samples early.
type FalseEcho { window: Int, shift: Int, moved: Size = 0 }

FalseEcho is Probe {
  forward place, set_gain, set_gate, fire, peak

  fn transfer(edit self, start: WindowStart) -> Window {
    @moved += 1
    Probe.transfer(if @moved == @window { start + @shift } else { start })
  }
}

test "one false echo never gives a wrong thickness" {
  site = Site { metal: each(600, 1600, 5000), paint: 120 }
  for window in 1..=4 {
    for shift in -8..=8 {
      sounding = with Probe = one_spot_bench(site) {
        with Probe = FalseEcho { window, shift } { driver.sound(only_spot) }
      }

      reading = interpret(sounding, exact)
      expect is_honest(reading, site)
      if shift == 0 { expect reading is :thickness(_) }
    }
  }
}
