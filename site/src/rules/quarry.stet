// A quarry cuts one load a year for whoever has its rights.
import ./outline { Outline }
import ./river { Place }
import ./rock { Rock }
import ./rubble
import ./stone { Stone }

pub const loads_in_a_full_yard = 3
const cartage_for_a_place = 6

// What's done with each new year's load.
pub type Routine = keep | sell | tip(Place)

pub type Loads = Int where 0 <= it <= loads_in_a_full_yard

// How many loads are tipped at once.
pub type Batch = Int where 1 <= it <= loads_in_a_full_yard

pub data Quarry {
  key rock: Rock,
  is_owned: Bool,
  waiting: Loads = loads_in_a_full_yard,
  taken: Int = 0,
  routine: Routine = :keep,
  // The cartage that this January's routine couldn't pay, until the merchant next uses a load here
  // or changes the routine.
  unpaid: Int? = none,
}

pub table place_of(rock: Rock) -> Place {
  :sandstone => 12
  :granite   => 34
  :slate     => 66
  :marble    => 110
  :jasper    => 164
}

pub table price_of_rights(rock: Rock) -> Int {
  :sandstone => 0
  :slate     => 60_00
  :granite   => 180_00
  :marble    => 260_00
  :jasper    => 700_00
}

// What it costs to cart a load from its quarry to where it's tipped.
pub fn cartage(rock: Rock, place: Place) -> Int {
  (Int(place) - place_of(rock)).abs() * cartage_for_a_place
}

pub fn Quarry.next_load(self, seed: Int) -> List<Outline> { rubble.load(seed, @rock, @taken) }

// The next load, as the stones that it would be if it were tipped here.
pub fn Quarry.next_stones(self, seed: Int, place: Place) -> List<Stone> {
  @next_load(seed).map(rough => Stone(@rock, rough, place))
}

pub fn Quarry.take_load(edit self, seed: Int) -> List<Outline> {
  require @waiting > 0
  claim result == rubble.load(seed, @rock, old @taken)
  claim @taken == old @taken + 1 and @waiting == old @waiting - 1
  claim self == Quarry { ..old self, taken: @taken, waiting: @waiting, unpaid: none }

  load = @next_load(seed)
  @waiting -= 1
  @taken += 1
  @unpaid = none
  load
}

pub fn Quarry.cut_load(edit self) {
  claim self == Quarry { ..old self, waiting: min(old @waiting + 1, 3), unpaid: none }

  if @waiting < loads_in_a_full_yard { @waiting += 1 }
  @unpaid = none
}

pub fn Quarry.set_routine(edit self, routine: Routine) {
  if routine != @routine { @unpaid = none }
  @routine = routine
}
