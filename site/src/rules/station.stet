// A collecting station, whose pickers wade a short beat of the river once a month.
import ./market { Buyer }
import ./river { Place }
import ./rock { Rock }
import ./shape { measure }
import ./stone { Stone }

// How many places the pickers cover on each side. A fast stone can cross that within a month.
pub const beat = 1

// The pickers take only these rocks, and only what one of these buyers would pay for.
pub data Station { key place: Place, buyers: List<Buyer> = Buyer.all, rocks: List<Rock> = Rock.all }

// The stone lies within the beat, and is one that the pickers have been told to take.
pub spec fn Station.wants(self, stone: Stone) -> Bool {
  @place - beat <= stone.place <= @place + beat
    and @rocks.has(stone.rock)
    and any buyer in @buyers { buyer.offer(stone.rock, measure(stone.outline)) > 0 }
}

pub fn Station.covers(self, place: Place) -> Bool { (Int(place) - @place).abs() <= beat }

pub fn Station.picks(self, stone: Stone) -> Bool {
  claim result == (stone.fate == :in_river and @wants(stone))

  stone.fate == :in_river
    and @covers(stone.place)
    and @rocks.has(stone.rock)
    and market.best_bid(@buyers, stone.rock, stone.outline) is not none
}
