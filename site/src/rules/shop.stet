// The pebbles that have been collected, and what they were sold for.
import ./market { Buyer }
import ./shape { measure }
import ./stone { Stone }

// A collected stone, with the best offer for it.
pub type Pebble {
  pub readonly id: Int,
  pub readonly stone: Stone,
  pub readonly buyer: Buyer,
  pub readonly price: Int,
}
  claim @price == @buyer.offer(@stone.rock, measure(@stone.outline))

pub data Sale { id: Int, price: Int }

pub type Shop { pub readonly stock: List<Pebble> = [], pub readonly sales: List<Sale> = [] }

pub fn Shop.new() -> Shop { Shop {} }

pub fn worth(pebbles: [Pebble]) -> Int { pebbles.sum(pebble => pebble.price) }

pub fn Shop.add(edit self, id: Int, stone: Stone) {
  bid = market.best_bid(Buyer.all, stone.rock, stone.outline)
    else panic("pickers take only what sells")
  @stock.push(Pebble { id, stone, buyer: bid.buyer, price: bid.price })
}

// Sells those of these pebbles that are in stock, at a multiple of their price, and returns the
// takings.
pub fn Shop.sell(edit self, ids: [Int], multiple: Size) -> Int {
  claim result
    == multiple * old @stock.filter(pebble => ids.has(pebble.id)).sum(pebble => pebble.price)
  claim @stock == old @stock.filter(pebble => not ids.has(pebble.id))
  claim result >= 0

  sold = @stock.filter(pebble => ids.has(pebble.id))
  @stock.retain(pebble => not ids.has(pebble.id))
  for pebble in sold {
    @sales.push(Sale { id: pebble.id, price: multiple * pebble.price })
  }

  multiple * worth(sold)
}
