// Where a stone may be as the months go by, if every throw of the river's is counted by its odds.
import ./bed { flow_for_a_place, is_wanted }
import ./river { strength }
import ./station { Station }
import ./stone { Stone }
import ./weather { Flow, spate }

// A chance is so many parts of this. Whole parts let it be proved that none is counted twice, and
// they're so fine that what's lost in dividing them comes to under a penny in a whole river.
pub const certain = 100_000_000_000_000

// The chance that the pickers take the stone at this step of its way.
pub data Pick { step: Size, chance: Size }

pub type Odds {
  // The stone at each place from its own down to the last where it could be picked.
  pub readonly way: List<Stone>,
  // The steps of the way at which some station would pick it.
  pub readonly wanted: List<Size>,
  // For each step, the chance that it's lying there.
  lying: List<Size>,
  // How often it has been put in, and all of its chances of being picked so far.
  times_put_in: Int = 0,
  picked: Int = 0,
}
  claim @lying.size == @way.size
  claim every step, stage in @way { stage.place == @way[0].place + step }

  // A stone's chances of being taken add up to one at most, for each time that it's put in.
  claim @picked + @lying.sum() <= @times_put_in * certain

// There's no stone in the water until one is put in.
pub fn Odds.new(stone: Stone, stations: [Station]) -> Odds {
  spec ahead = stone.way_ahead()
  claim result.times_put_in == 0 and result.picked == 0
  claim every chance in result.lying { chance == 0 }
  claim result.way.size <= ahead.size and every step, stage in result.way { stage == ahead[step] }

  // It can be picked just where some station's pickers would take it, as it would be worn there.
  claim every step in result.wanted {
    step < result.way.size and ahead[step].fate == :in_river and is_wanted(ahead[step], stations)
  }

  claim every step, stage in ahead {
    if stage.fate == :in_river and is_wanted(stage, stations) { result.wanted.has(step) }
  }

  var way = stone.way_ahead(), wanted = List<Size>()
  for step, stage in way {
    if stations.any(station => station.picks(stage)) { wanted.push(step) }
  }

  way.truncate((wanted.last() else -1) + 1)
  Odds { lying: List.filled(way.size, 0), way, wanted }
}

// Puts the stone in at the start of its way. A routine does so each year, and the chances add up.
pub fn Odds.put_in(edit self) {
  claim @way == old @way and @wanted == old @wanted and @picked == old @picked
  claim @times_put_in == old @times_put_in + 1
  claim every step, chance in @lying {
    chance == old @lying[step] + (if step == 0 { certain } else { 0 })
  }

  @times_put_in += 1
  if not @lying.is_empty() { @lying[0] += certain }
}

// A month of this flow can carry the stone from one step to the other, as it could a real one.
spec fn can_go(way: [Stone], from: Int, to: Int, flow: Flow) -> Bool {
  0 <= from <= to < way.size
    and to <= from + flow / 25
    and every step in from..to { way[from].weight <= strength(way[step].place, flow) }
}

spec fn Odds.could_bring_to(self, step: Int, flow: Flow) -> Bool {
  any from in 0..@lying.size { @lying[from] > 0 and can_go(@way, from, step, flow) }
}

// Runs the river for a month, and returns what the pickers take at its end.
pub fn Odds.run(edit self, flow: Flow) -> List<Pick> {
  claim @way == old @way and @wanted == old @wanted and @times_put_in == old @times_put_in
  claim @picked == old @picked + result.sum(pick => pick.chance)

  // It's taken only where it's wanted and could have got to, and never in a spate.
  claim every pick in result {
    flow < 170 and @wanted.has(pick.step) and (old self).could_bring_to(pick.step, flow)
  }

  claim every step, chance in @lying {
    if chance > 0 { (old self).could_bring_to(step, flow) }
  }

  // Otherwise the pickers leave no chance of it behind.
  claim if flow < 170 {
    every step in @wanted { @lying[step] == 0 }
  }

  // Stones only go down, so starting at the bottom moves none twice.
  for step in reverse 0..@lying.size {
    invariant every above in 0..step { @lying[above] == old @lying[above] }

    // Every chance so far is one that was lying there, or has made one month's journey.
    invariant every at, chance in @lying {
      if chance > 0 { (old self).could_bring_to(at, flow) }
    }

    if @lying[step] > 0 { @drift(step, flow) }
  }

  var picks = List<Pick>()
  if flow >= spate { return picks }
  for step in @wanted {
    if @lying[step] == 0 { continue }
    @picked += @lying[step]
    picks.push(Pick { step, chance: replace(edit @lying[step], 0) })
  }

  picks
}

// Gives each throw an equal share. One that goes past the end of the way will never be picked.
fn Odds.drift(edit self, from: Size, flow: Flow) {
  claim self == Odds { ..old self, lying: @lying }
  claim every to, chance in @lying { chance == old @lying[to] or can_go(@way, from, to, flow) }

  (start, weight) = (@way[from].place, @way[from].weight)
  if weight > strength(start, flow) { return }
  throws = 1 + flow / flow_for_a_place
  share = replace(edit @lying[from], 0) / throws
  var to = from
  for throw in 0..throws {
    invariant @lying.sum() <= old @lying.sum() - old @lying[from] + throw * share
    invariant from <= to <= from + throw and to <= @lying.size
    invariant every step in from..to { weight <= strength(@way[step].place, flow) }
    invariant every at, chance in @lying {
      chance == old @lying[at] or can_go(@way, from, at, flow)
    }

    if to == @lying.size { return }
    @lying[to] += share
    if weight <= strength(start + to - from, flow) { to += 1 }
  }
}
