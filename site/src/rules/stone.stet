// One stone, from the day that it's tipped. Only this file can change a stone.
import ./outline { Force, Outline, inner_is_smaller }
import ./river { Place, mouth, strength }
import ./rock { Rock }
import ./weather { Flow, highest_water }

// A stone that's lighter than this many milligrams has become sand.
pub const lightest = 1000

pub table Fate | title: Str {
  in_river     | "In the river"
  collected    | "Collected"
  sand         | "Worn to sand"
  at_sea       | "Lost at sea"
}

pub type Stone {
  pub readonly rock: Rock,
  pub readonly rough: Outline,
  pub readonly tipped_at: Place,
  pub readonly outline: Outline,
  pub readonly weight: Int,
  pub readonly place: Place,
  pub readonly fate: Fate,
}
  claim @weight == weigh(@rock, @outline)
  claim @outline.fits_inside(@rough) and @place >= @tipped_at
  claim @outline == worn_between(@tipped_at, @place, @rock, @rough)
  claim if @fate == :sand { @weight < 1000 }
  claim if @fate == :at_sea { @place == mouth }
  claim if @fate == :in_river { @place < mouth and @weight >= lightest }

// A stone takes one knock at each place that it leaves, whatever the weather.
spec fn worn_between(from: Place, to: Place, rock: Rock, rough: Outline) -> Outline {
  if to <= from { return rough }
  worn_between(from, to - 1, rock, rough).knocked(force(rock, to - 1))
}

pub spec fn is_same_stone(one: Stone, other: Stone) -> Bool {
  one.rock == other.rock and one.rough == other.rough and one.tipped_at == other.tipped_at
}

// The weight in milligrams.
pub fn weigh(rock: Rock, outline: Outline) -> Int { outline.volume() * rock.density / 10 }

pub fn Stone.new(rock: Rock, rough: Outline, place: Place) -> Stone {
  claim result.rock == rock and result.outline == rough and result.place == place
  claim result.rough == rough and result.tipped_at == place
  claim result.fate != :collected

  weight = weigh(rock, rough)
  fate = natural_fate(weight, place)
  Stone { rock, rough, tipped_at: place, outline: rough, weight, place, fate }
}

fn natural_fate(weight: Int, place: Place) -> Fate {
  if weight < lightest { :sand } else if place == mouth { :at_sea } else { :in_river }
}

// All that a month of this flow may do to a stone.
pub spec fn obeys_the_river(before: Stone, after: Stone, flow: Flow) -> Bool {
  is_same_stone(after, before)
    and after.weight <= before.weight
    and after.place >= before.place
    and (every place in before.place..after.place { before.weight <= strength(place, flow) })
    and (after.place > before.place or after.outline == before.outline)
    and (before.fate == :in_river or identical(after, before))
}

// Rolls the stone up to `stride` places downstream. It stops where the current is too weak.
pub fn Stone.drift(edit self, flow: Flow, stride: Size) {
  claim obeys_the_river(old self, self, flow)
  claim (@fate == :collected) == (old @fate == :collected)

  // It goes the whole way unless something stops it, and no farther.
  claim @place <= old @place + stride
  claim @place == old @place + stride or @fate != :in_river or old @weight > strength(@place, flow)

  weight = @weight
  for _ in 0..stride {
    if @fate != :in_river or weight > strength(@place, flow) { return }
    @roll()
  }
}

// Moves the stone on by one place, with the knock that it takes on the way.
fn Stone.roll(edit self) {
  require @fate == :in_river
  claim @place == old @place + 1 and @weight <= old @weight
  claim is_same_stone(self, old self) and @fate != :collected

  worn = @outline.knocked(force(@rock, @place))
  proof inner_is_smaller(worn, @outline)
  @weight = weigh(@rock, worn)
  @outline = worn
  @place += 1
  @fate = natural_fate(@weight, @place)
}

fn force(rock: Rock, place: Place) -> Force {
  Int(rock.softness) * river.reach_at(place).roughness / 100
}

pub fn Stone.collect(edit self) {
  require @fate == :in_river

  @fate = :collected
}

// Only a moving stone wears, so one that the highest water can't move never gets any lighter.
pub fn Stone.is_stuck_for_good(self) -> Bool {
  @fate == :in_river and @weight > strength(@place, highest_water)
}

pub proof fn no_month_moves_a_stuck_stone(before: Stone, after: Stone, seed: Int, month: Size) {
  require before.is_stuck_for_good()
  require obeys_the_river(before, after, weather.flow_in_month(seed, month))
  claim after.place == before.place and after.weight == before.weight

  river.more_water_moves_no_less(before.place, weather.flow_in_month(seed, month), highest_water)
}

// The stone as it will be at each place that some weather could bring it to, if nobody collects it.
pub fn Stone.way_ahead(self) -> List<Stone> {
  claim result.first() == self
  claim every step, stage in result { stage.place == @place + step }

  // However the stone really gets to one of these places, it has that stage's outline there.
  claim every stage in result { is_same_stone(stage, self) }
  claim every stage in result {
    every real: Stone {
      if is_same_stone(real, self) and real.place == stage.place { real.outline == stage.outline }
    }
  }

  // It goes on from a place exactly when it's in the river, and the highest water can move it.
  claim every step, stage in result {
    (step + 1 < result.size)
      == (stage.fate == :in_river and stage.weight <= strength(stage.place, highest_water))
  }

  var traveler = self
  var stages: List<Stone> = [traveler]
  while traveler.fate == :in_river and not traveler.is_stuck_for_good() {
    invariant stages.last() == traveler

    traveler.roll()
    stages.push(traveler)
  }

  stages
}

// The stone at each place from where it was tipped to the sea or the sand, as if it never stuck.
// Wear depends only on the bed that's crossed, so this begins with its real past.
fn Stone.journey(self) -> List<Stone> {
  claim every step, stage in result {
    is_same_stone(stage, self) and stage.place == @tipped_at + step
  }

  var traveler = Stone(@rock, @rough, @tipped_at)
  var stages: List<Stone> = [traveler]
  while traveler.fate == :in_river {
    invariant stages.last() == traveler

    traveler.roll()
    stages.push(traveler)
  }

  stages
}

// Up to `count` evenly spaced stages of the journey so far, from the rough stone to this one.
pub fn Stone.history(self, count: Size) -> List<Stone> {
  claim every stage in result { is_same_stone(stage, self) and stage.place <= @place }
  claim if count > 1 {
    result.first()?.outline == @rough and result.last()?.outline == @outline
  }

  stages = @journey()
  traveled = Int(@place) - @tipped_at
  steps = min(count - 1, traveled)
  List.filled_by(steps + 1, step => stages[step * traveled / max(steps, 1)])
}
