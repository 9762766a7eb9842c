// An endless, repeatable series of simulated thunderstorms.
//
// A storm drifts across one place, and is followed by a lull. Its strikes come at random, at a rate
// that changes from one surge to the next. Some flashes fork, so that strikes share a moment.

import random

// The time is in microseconds since 1970, and the place in millionths of a degree.
pub data Stroke { time: Int, latitude: i32, longitude: i32 }

pub const record_size = 16

pub fn Stroke.write_to(self, edit records: List<u8>) {
  records.put_le64(u64.wrap(@time))
  records.put_le32(u32.wrap(@latitude))
  records.put_le32(u32.wrap(@longitude))
}

// The rate of a surge is up to 2^burstiness times faster or slower than usual.
pub type Burstiness = Int where 0 <= it <= 10

const start_of_2027 = 1_798_761_600_000_000
const usual_gap = 20_000.0  // The whole Earth has about 50 flashes a second.
const longest_lull = 3_600_000_000
const surges_in_storm = 500
const longest_surge = 1000
const fork_chance = 0.1
const degree = 1_000_000

pub type Weather {
  rng: random.Rng,
  burstiness: Burstiness,
  time: Int = start_of_2027,
  latitude: Int = 0,
  longitude: Int = 0,
  mean_gap: F64 = usual_gap,
  surges_left: Size = 0,
  strikes_left: Size = 0,
}

pub fn Weather.new(seed: Int, burstiness: Burstiness) -> Weather {
  Weather { rng: random.new(seed), burstiness }
}

pub fn Weather.next(edit self) -> Stroke {
  if @strikes_left == 0 { @start_surge() }
  @strikes_left -= 1
  if not @rng.chance(fork_chance) {
    gap = -(1.0 - @rng.float()).ln() * @mean_gap
    @time += gap.to_int() else panic("a gap is finite")
  }

  Stroke {
    time: @time,
    latitude: i32(@latitude + @scatter(degree / 10)),
    longitude: i32(@longitude + @scatter(degree / 10)),
  }
}

fn Weather.start_surge(edit self) {
  if @surges_left == 0 { @start_storm() }
  @surges_left -= 1
  @strikes_left = 1 + @rng.below(longest_surge)
  @mean_gap = usual_gap * 2.0.pow(F64(@burstiness) * (2.0 * @rng.float() - 1.0))
  @latitude += @scatter(degree / 100)
  @longitude += @scatter(degree / 100)
}

fn Weather.start_storm(edit self) {
  @surges_left = surges_in_storm
  @time += @rng.below(longest_lull)
  @latitude = @scatter(60 * degree)
  @longitude = @scatter(170 * degree)
}

fn Weather.scatter(edit self, reach: Size) -> Int { @rng.below(2 * reach + 1) - reach }
