// Where a stone may be as the months go by, if every throw of the river's is counted by its odds.
import ./bed { flow_for_a_place }
import ./river { strength }
import ./station { Station }
import ./stone { Stone }
import ./weather { Flow, spate }

// A chance is so many parts of this. Whole parts let it be proved that none is counted twice, and
// they're so fine that what's lost in dividing them comes to under a penny in a whole river.
pub const certain = 100_000_000_000_000

// The chance that the pickers take the stone at this step of its way.
pub data Pick { step: Size, chance: Size }

pub type Odds {
  // The stone at each place from its own down to the last where it could be picked.
  pub readonly way: List<Stone>,
  // The steps of the way at which some station would pick it.
  pub readonly wanted: List<Size>,
  // For each step, the chance that it's lying there.
  lying: List<Size>,
}

// There's no stone in the water until one is put in.
pub fn Odds.new(stone: Stone, stations: [Station]) -> Odds {
  var way = stone.way_ahead(), wanted = List<Size>()
  for step, stage in way {
    if stations.any(station => station.picks(stage)) { wanted.push(step) }
  }

  way.truncate((wanted.last() else -1) + 1)
  Odds { lying: List.filled(way.size, 0), way, wanted }
}

// Puts the stone in at the start of its way. A routine does so each year, and the chances add up.
pub fn Odds.put_in(edit self) {
  if not @lying.is_empty() { @lying[0] += certain }
}

// Runs the river for a month, and returns what the pickers take at its end.
pub fn Odds.run(edit self, flow: Flow) -> List<Pick> {
  // Stones only go down, so starting at the bottom moves none twice.
  for step in reverse 0..@lying.size {
    if @lying[step] > 0 { @drift(step, flow) }
  }

  var picks = List<Pick>()
  if flow >= spate { return picks }
  for step in @wanted {
    if @lying[step] > 0 {
      picks.push(Pick { step, chance: replace(edit @lying[step], 0) })
    }
  }

  picks
}

// Gives each throw an equal share. One that goes past the end of the way will never be picked.
fn Odds.drift(edit self, from: Size, flow: Flow) {
  (start, weight) = (@way[from].place, @way[from].weight)
  if weight > strength(start, flow) { return }
  throws = 1 + flow / flow_for_a_place
  share = replace(edit @lying[from], 0) / throws
  var to = from
  for _ in 0..throws {
    if to == @lying.size { return }
    @lying[to] += share
    if weight <= strength(start + to - from, flow) { to += 1 }
  }
}
