// Special orders, which pay three times the usual price for a few years.
import ./market { Buyer }
import ./rock { Rock }
import ./shape { Percent, measure }
import ./shop { Pebble }

pub const premium = 3

// A commission is open from the start of its first year to the end of its last, counted from 1.
pub table Commission | buyer: Buyer | rock: Rock | count: Size | smoothness: Percent
    | first_year: Int | last_year: Int {
  rockery     | :gardener | :sandstone | 10 | 85 | 1  | 6
  inn_yard    | :paver    | :slate     | 16 | 72 | 3  | 12
  marbles     | :jeweler  | :sandstone | 30 | 98 | 6  | 16
  moon_garden | :gardener | :marble    | 14 | 80 | 10 | 20
  fountain    | :gardener | :granite   | 20 | 85 | 13 | 26
  rosary      | :jeweler  | :marble    | 24 | 96 | 18 | 32
  cloister    | :paver    | :slate     | 48 | 80 | 24 | 36
  coronation  | :jeweler  | :jasper    | 20 | 94 | 27 | 40
}

pub table title(commission: Commission) -> Str {
  :rockery     => "The vicar's rockery"
  :inn_yard    => "The yard of the Otter Inn"
  :marbles     => "Marbles for the school"
  :moon_garden => "Lady Ashby's moon garden"
  :fountain    => "The town fountain"
  :rosary      => "The abbess's rosary"
  :cloister    => "The cloister walk"
  :coronation  => "A coronation necklace"
}

pub fn Commission.is_open_in(self, year: Int) -> Bool { @first_year <= year + 1 <= @last_year }

pub fn Commission.accepts(self, pebble: Pebble) -> Bool {
  pebble.buyer == @buyer
    and pebble.stone.rock == @rock
    and measure(pebble.stone.outline).smoothness >= @smoothness
}

// So no pebble is shown in two commissions' trays.
pub proof fn none_compete(one: Commission, other: Commission, year: Int, pebble: Pebble) {
  require one != other and one.is_open_in(year) and other.is_open_in(year)
  claim not (one.accepts(pebble) and other.accepts(pebble))
}
