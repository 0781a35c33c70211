// A made-up volcano with two stations on it. It supplies the page's examples, and since it knows
// the true times, the tests measure the matching against it.
import random { Rng }
import ./stamps { day, hour, second }

// 2025-10-20, when the station last had a time signal.
pub const autumn = 20_381 * day

// On this day of the winter the clock jumps, and from then on it gains at a new rate.
pub data Upset { on_day: F64, jump_seconds: F64 = 0.0, seconds_a_day: F64 }

pub data Swarm { on_day: F64, hours: F64, tremors: Int }

pub data Recipe {
  seed: Int,
  days: F64,
  tremors_a_day: F64,
  swarms: List<Swarm> = [],
  upsets: List<Upset> = [],
  // The chance that a station hears a tremor, and the days between which the neighbor hears none.
  hearing: F64 = 0.8,
  neighbor_outage: (F64, F64) = (0.0, 0.0),
  // The share of the tremors, from the strongest down, that are within each station's reach.
  station_reach: F64 = 1.0,
  neighbor_reach: F64 = 1.0,
  // A tremor reaches the station this long after the neighbor, depending on where it starts.
  lag_seconds: F64 = 0.8,
  spread_seconds: F64 = 0.7,
}

// What really happened to one line of the station's list. `partner` is in the neighbor's list.
pub data Truth { arrival: Int, partner: Size? }

pub data Winter { station: Text = "", neighbor: Text = "", truths: List<Truth> = [] }

pub fn simulate_winter(recipe: Recipe) -> Winter {
  var rng = random.new(recipe.seed), winter = Winter {}, neighbor_count: Size = 0
  for origin in origins(recipe, edit rng) {
    rarity = waiting_time(edit rng)
    magnitude = 0.2 + 0.5 * rarity
    share_stronger = (-rarity).exp()
    travel = recipe.lag_seconds + recipe.spread_seconds * (2.0 * rng.float() - 1.0)
    var partner: Size? = none
    if rng.chance(recipe.hearing)
        and share_stronger <= recipe.neighbor_reach
        and not is_in_outage(recipe, origin) {
      winter.neighbor.add(list_line(origin, magnitude - 0.2 + 0.1 * rng.normal()))
      partner = neighbor_count
      neighbor_count += 1
    }

    if rng.chance(recipe.hearing) and share_stronger <= recipe.station_reach {
      arrival = origin + in_ms(travel, second)
      stamp = arrival + clock_error(recipe.upsets, arrival)
      winter.station.add(list_line(stamp, magnitude + 0.1 * rng.normal()))
      winter.truths.push(Truth { arrival, partner })
    }
  }

  winter
}

// Returns when each tremor reaches the neighbor. One that comes in the ringing of another is lost.
fn origins(recipe: Recipe, edit rng: Rng) -> List<Int> {
  var times = List<Int>()
  for _ in 0..(recipe.days * recipe.tremors_a_day).to_int_clamped() {
    times.push(autumn + in_ms(rng.float() * recipe.days, day))
  }

  for swarm in recipe.swarms {
    start = autumn + in_ms(swarm.on_day, day)
    for _ in 0..swarm.tremors {
      times.push(start + in_ms(waiting_time(edit rng) * swarm.hours / 2.0, hour))
    }
  }

  var heard = List<Int>()
  for time in times.sorted() {
    if time > (heard.last() else 0) + 4 * second { heard.push(time) }
  }

  heard
}

// Returns how far ahead the station's clock is at a true time.
fn clock_error(upsets: [Upset], time: Int) -> Int {
  today = F64(time - autumn) / F64(day)
  var seconds = 0.0, rate = 0.0
  for upset in upsets {
    if upset.on_day > today { break }
    seconds += upset.jump_seconds + (upset.seconds_a_day - rate) * (today - upset.on_day)
    rate = upset.seconds_a_day
  }

  in_ms(seconds, second)
}

fn is_in_outage(recipe: Recipe, time: Int) -> Bool {
  in_ms(recipe.neighbor_outage.0, day) <= time - autumn < in_ms(recipe.neighbor_outage.1, day)
}

fn waiting_time(edit rng: Rng) -> F64 { -(1.0 - rng.float()).ln() }

fn in_ms(amount: F64, unit: Int) -> Int { (amount * F64(unit)).round().to_int_clamped() }

// Stations list their tremors to a hundredth of a second.
fn list_line(stamp: Int, magnitude: F64) -> Text {
  "{stamps.plain(stamp).first_bytes(22)}  {magnitude.to_fixed(1)}\n"
}
