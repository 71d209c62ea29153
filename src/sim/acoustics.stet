// Works out the echoes that come back from painted aluminium.
import random
import /src/probe { face_address, memory_size, sample_ps }
import /src/units { Microns }

// What is really under the probe at one place.
pub data Site {
  metal: Microns where it >= 50,
  paint: Microns = 0,
  roughness: Microns = 0,  // the typical height of the pits in the back surface
  contact: Percent = 100,  // the share of the probe's face that the couplant wets
}

pub type Percent = Int where 0 <= it <= 100

// `time` is in samples. A height of 1 is the whole pulse, and a negative one is inverted.
pub data Arrival { time: F64, height: F64 }

// Speeds are in microns per nanosecond.
pub const aluminium_speed = 6.32
const paint_speed = 2.3

// The share of a wave that is reflected on its way down into each layer. Air reflects all of it.
const paint_reflection = 0.1
const metal_reflection = 0.7

// The losses on a round trip, in nepers for each micron of thickness.
const paint_loss = 0.0011
const metal_loss = 0.00004

const wavenumber = 0.02  // radians per micron, at 20 MHz in aluminium

// Each bounce adds this lag, so it takes two steps of known thickness to calibrate the probe.
const bounce_lag_ns = 2.0

const faintest = 0.0005  // An echo below this is lost in the amplifier's noise.

// Replaces `arrivals` with a site's echoes. `clock_rate` is 1 if the digitizer keeps perfect time.
pub fn trace_echoes(
  site: Site,
  metal_speed: F64,
  clock_rate: F64,
  edit rng: random.Rng,
  edit arrivals: List<Arrival>,
) {
  samples_per_ns = clock_rate * 1000.0 / F64(sample_ps)
  wet = F64(site.contact) / 100.0
  arrivals.clear()
  arrivals.push(Arrival { time: F64(face_address), height: wet * paint_reflection - (1.0 - wet) })

  // Whatever comes up through the paint rings once more in it, and so has a small double.
  paint_time = 2.0 * F64(site.paint) / paint_speed * samples_per_ns
  paint_gain = (-paint_loss * F64(site.paint)).exp()
  ring = -paint_reflection * metal_reflection * paint_gain

  var time = F64(face_address) + paint_time
  surface = wet * paint_gain * metal_reflection
  arrivals.push(Arrival { time, height: surface })
  arrivals.push(Arrival { time: time + paint_time, height: surface * ring })

  // A rough back surface scatters the pulse, and each bounce meets it at a slightly different
  // depth.
  roughness = F64(site.roughness)
  trip_gain = (-2.0 * (wavenumber * roughness).powi(2) - metal_loss * F64(site.metal)).exp()
  var height = -wet * paint_gain * (1.0 - metal_reflection * metal_reflection) * trip_gain
  while height.abs() > faintest and time < F64(memory_size) {
    depth = F64(site.metal) + roughness * (rng.float() - 0.5)
    time += (2.0 * depth / metal_speed + bounce_lag_ns) * samples_per_ns
    arrivals.push(Arrival { time, height })

    // This can ring on its way in or on its way out.
    arrivals.push(Arrival { time: time + paint_time, height: 2.0 * height * ring })
    height *= metal_reflection * trip_gain
  }
}

fn back_echoes(site: Site) -> List<Arrival> {
  var rng = random.new(1), arrivals = List<Arrival>()
  trace_echoes(site, aluminium_speed, 1.0, edit rng, edit arrivals)
  arrivals[3..].chunks(2).map(pair => pair[0])
}

test "paint delays the back echoes, but leaves their spacing alone" {
  bare = back_echoes(Site { metal: 1580 })
  painted = back_echoes(Site { metal: 1580, paint: 230 })
  expect (painted[0].time - bare[0].time).is_near(40.0, 0.001)
  expect (bare[1].time - bare[0].time).is_near(100.4, 0.001)
  expect (painted[1].time - painted[0].time).is_near(100.4, 0.001)
}

test "a pitted back fades the echoes, and a dry probe gets none" {
  smooth = back_echoes(Site { metal: 1600 })
  pitted = back_echoes(Site { metal: 1600, roughness: 40 })
  expect pitted[1].height.abs() < smooth[1].height.abs() / 10.0
  expect back_echoes(Site { metal: 1600, contact: 0 }).is_empty()
}
