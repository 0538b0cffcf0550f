// Every stone that was ever tipped, and what became of it. A stone's id is its position here.
import random { Rng }
import ./outline { Outline }
import ./river { Place }
import ./rock { Rock }
import ./station { Station }
import ./stone { Fate, Stone, obeys_the_river, weigh }
import ./weather { Flow, spate }

// Each this much flow can carry a stone one more place in a month.
pub const flow_for_a_place = 25

pub type Bed {
  pub readonly stones: List<Stone> = [],
  pub readonly tipped_weight: Int = 0,
  worn_weight: Int = 0,
}
  // Not a milligram appears or goes missing.
  claim @tipped_weight == @stones.sum(stone => weigh(stone.rock, stone.rough))
  claim @tipped_weight == @stones.sum(stone => stone.weight) + @worn_weight
  claim @worn_weight >= 0

pub fn Bed.new() -> Bed { Bed {} }

pub fn Bed.tip(edit self, rock: Rock, load: [Outline], place: Place) {
  claim @stones == old @stones + load.map(rough => Stone(rock, rough, place))
  claim @tipped_weight == old @tipped_weight + load.sum(rough => weigh(rock, rough))

  for rough in load {
    @tipped_weight += weigh(rock, rough)
    @stones.push(Stone(rock, rough, place))
  }
}

// No stone has come or gone, and each has done only what this flow allows.
pub spec fn follows_from(after: Bed, before: Bed, flow: Flow) -> Bool {
  after.stones.size == before.stones.size and every id in 0..before.stones.size {
    obeys_the_river(before.stones[id], after.stones[id], flow)
  }
}

pub spec fn is_wanted(stone: Stone, stations: [Station]) -> Bool {
  any station in stations { station.wants(stone) }
}

pub spec fn is_collected(stones: [Stone], id: Int) -> Bool {
  0 <= id < stones.size and stones[id].fate == :collected
}

// Runs the river for a month, and returns the ids of the stones that were collected at its end.
pub fn Bed.run(edit self, flow: Flow, stations: [Station], edit rng: Rng) -> List<Int> {
  claim follows_from(self, old self, flow)
  claim if flow >= spate { result.is_empty() }

  // Each stone in the river has one throw of its own, of up to a place for each 25 of flow.
  claim before Stone.drift(_, current, stride) {
    current == flow and last Rng.below(_, 1 + flow / 25) returned throw and throw == stride
  }

  claim Stone.drift.calls.size == old @count(:in_river)
  claim Rng.below.calls.size == old @count(:in_river)
  claim every id, after in @stones { after.place <= old @stones[id].place + flow / 25 }

  // A stone is collected only within some station's beat, and never in a spate.
  claim every id, after in @stones {
    if after.fate == :collected and old @stones[id].fate != :collected {
      flow < 170 and any station in stations { (after.place - station.place).abs() <= 1 }
    }
  }

  // Pickers take only what they're told to, and leave none of that behind unless there's a spate.
  claim every id in result { 0 <= id < @stones.size and is_wanted(@stones[id], stations) }
  claim every stone in @stones {
    if flow < spate and stone.fate == :in_river { not is_wanted(stone, stations) }
  }

  // Each stone that they took is reported once, and no other is.
  claim every id: Int {
    result.count_of(id) == Int(is_collected(@stones, id)) - Int(is_collected(old @stones, id))
  }

  var collected = List<Int>()
  for id in 0..@stones.size {
    invariant every other in collected { 0 <= other < id and is_wanted(@stones[other], stations) }
    invariant every other in 0..id {
      if flow < spate and @stones[other].fate == :in_river {
        not is_wanted(@stones[other], stations)
      }
    }

    invariant every other: Int {
      collected.count_of(other)
        == Int(is_collected(@stones, other)) - Int(is_collected(old @stones, other))
    }

    if @stones[id].fate != :in_river { continue }
    edit stone = @stones[id]
    weight = stone.weight
    stone.drift(flow, rng.below(1 + flow / flow_for_a_place))
    @worn_weight += weight - stone.weight
    if flow < spate and stations.any(station => station.picks(stone)) {
      stone.collect()
      collected.push(id)
    }
  }

  collected
}

pub fn Bed.count(self, fate: Fate) -> Int { @stones.count(stone => stone.fate == fate) }

// The sand includes all that was worn off the stones that are still whole.
pub fn Bed.weight(self, fate: Fate) -> Int {
  weight_of(@stones, fate) + (if fate == :sand { @worn_weight } else { 0 })
}

fn weight_of(stones: [Stone], fate: Fate) -> Int {
  stones.sum(stone => if stone.fate == fate { stone.weight } else { 0 })
}

// The four figures that the player sees add up to what was tipped, by number and by weight.
pub proof fn all_is_accounted_for(bed: Bed) {
  claim bed.stones.size
    == bed.count(:in_river) + bed.count(:collected) + bed.count(:sand) + bed.count(:at_sea)
  claim bed.tipped_weight
    == bed.weight(:in_river) + bed.weight(:collected) + bed.weight(:sand) + bed.weight(:at_sea)
}
