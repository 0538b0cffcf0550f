// Which station collected each stone, for as long as that station stands.
import ./market { Buyer }
import ./river { Place }
import ./station { Station }
import ./stone { Stone }

// A collected stone, the place of the station that took it, and its plain price.
pub data Find { id: Int, station: Place, price: Int }

pub data Record { count: Int, worth: Int }

pub type Logbook { pub readonly finds: List<Find> = [] }

pub fn Logbook.new() -> Logbook { Logbook {} }

// What the stone fetches from whoever bids most, whichever buyer it was picked for.
pub fn plain_price(stone: Stone) -> Int {
  market.best_bid(Buyer.all, stone.rock, stone.outline)?.price else 0
}

pub fn Logbook.add(edit self, id: Int, stone: Stone, stations: [Station]) {
  taker = stations.first_where(station => station.covers(stone.place))
    else panic("a stone is collected only in a station's beat")
  @finds.push(Find { id, station: taker.place, price: plain_price(stone) })
}

pub fn Logbook.close(edit self, station: Place) { @finds.retain(find => find.station != station) }

pub fn Logbook.record(self, station: Place) -> Record {
  finds = @finds.filter(find => find.station == station)
  Record { count: finds.size, worth: finds.sum(find => find.price) }
}
