// Which station collected each stone, for as long as that station stands.
import ./market { Buyer }
import ./river { Place }
import ./shape { measure }
import ./station { Station }
import ./stone { Stone }

// A collected stone, the place of the station that took it, and its plain price.
pub data Find { id: Int, station: Place, price: Int }

pub data Record { count: Int, worth: Int }

pub type Logbook { pub readonly finds: List<Find> = [] }

pub fn Logbook.new() -> Logbook { Logbook {} }

pub spec fn Logbook.mentions(self, id: Int) -> Int { @finds.count(find => find.id == id) }

// The find has this stone's plain price, and is under a standing station in whose beat it lay.
pub spec fn is_true_of(find: Find, stone: Stone, stations: [Station]) -> Bool {
  find.price == market.plain_price(stone)
    and (Int(stone.place) - find.station).abs() <= 1
    and any station in stations { station.place == find.station }
}

pub fn Logbook.add(edit self, id: Int, stone: Stone, stations: [Station]) {
  claim @finds.size == old @finds.size + 1 and @finds[..old @finds.size] == old @finds
  claim @finds.last() is some(find) and find.id == id and is_true_of(find, stone, stations)
  claim every other: Int {
    @mentions(other) == (old self).mentions(other) + Int(other == id)
  }

  taker = stations.first_where(station => station.covers(stone.place))
    else panic("a stone is collected only in a station's beat")
  @finds.push(Find { id, station: taker.place, price: market.plain_price(stone) })
}

pub fn Logbook.close(edit self, station: Place) { @finds.retain(find => find.station != station) }

pub fn Logbook.record(self, station: Place) -> Record {
  claim result.count == @finds.count(find => find.station == station)
  claim result.worth == @finds.sum(find => if find.station == station { find.price } else { 0 })

  finds = @finds.filter(find => find.station == station)
  Record { count: finds.size, worth: finds.sum(find => find.price) }
}
