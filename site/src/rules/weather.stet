// How much water comes down the river. It all follows from the game's seed.
import random

pub const months_in_a_year = 12

// The river's flow, as a percentage of an ordinary month's.
pub type Flow = Int where 0 <= it <= 400

// From this flow up, the river is in spate, and nobody can wade in it.
pub const spate = 170

pub table Weather | title: Str      | flow: Int {
  drought         | "Drought"       | 50
  quiet           | "Quiet year"    | 74
  ordinary        | "Ordinary year" | 100
  wet             | "Wet year"      | 120
  flood           | "Flood year"    | 180
}

// The snow melts in spring, and the river is lowest in late summer.
pub const ordinary_spring = 140
const seasons = [90, 100, 125, ordinary_spring, 125, 100, 80, 70, 75, 90, 105, 100]

// The flow in April of a flood year.
pub const highest_water = Weather.flood.flow * ordinary_spring / 100

// Every run of seven years has each of these, so a flood always comes, but nobody knows when.
const cycle: List<Weather> = [:drought, :quiet, :quiet, :ordinary, :ordinary, :wet, :flood]

// The first years are kind, so that a first load comes back soon.
const first_years: List<Weather> = [:ordinary, :wet]

// Years and months are both counted from zero, from the start of the game.
pub fn in_year(seed: Int, year: Size) -> Weather {
  if first_years.get(year) is some(weather) { return weather }
  later = year - first_years.size
  var years = cycle, rng = random.stream(seed, later / cycle.size)
  rng.shuffle(edit years)
  years[later % cycle.size]
}

pub fn flow_in_month(seed: Int, month: Size) -> Flow {
  claim result <= highest_water

  in_year(seed, month / months_in_a_year).flow_in(month)
}

fn Weather.flow_in(self, month: Size) -> Flow { @flow * seasons[month % months_in_a_year] / 100 }

// All that the merchant can see of the weather to come. It has no seed to give the rest away.
pub data Foresight { month: Size, this_year: Weather, next_year: Weather }

pub fn Foresight.new(seed: Int, month: Size) -> Foresight {
  year = month / months_in_a_year
  Foresight { month, this_year: in_year(seed, year), next_year: in_year(seed, year + 1) }
}

// This year's flows and next year's are the real ones.
pub proof fn what_is_foreseen_comes(seed: Int, now: Size, month: Size) {
  require now <= month and month / 12 <= now / 12 + 1
  claim Foresight(seed, now).flow_in(month) == flow_in_month(seed, month)
}

// What the years after next are assumed to bring, over and over.
const assumed_years: List<Weather> = [:ordinary, :quiet, :wet, :drought, :flood, :quiet, :ordinary]

pub fn Foresight.flow_in(self, month: Size) -> Flow {
  require month >= @month
  claim result <= highest_water

  kind = match Int(month / months_in_a_year) - @month / months_in_a_year {
    0 => @this_year
    1 => @next_year
    ahead => assumed_years[(ahead - 2) % assumed_years.size]
  }

  kind.flow_in(month)
}
