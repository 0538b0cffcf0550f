// The pebbles that have been collected, and what they were sold for.
import ./market { Buyer }
import ./shape { measure }
import ./stone { Stone }

// A collected stone, with the best offer for it.
pub type Pebble {
  pub readonly id: Int,
  pub readonly stone: Stone,
  pub readonly buyer: Buyer,
  pub readonly price: Int,
}
  claim @price == @buyer.offer(@stone.rock, measure(@stone.outline))
  claim @price > 0
  claim every buyer: Buyer { buyer.offer(@stone.rock, measure(@stone.outline)) <= @price }

pub data Sale { id: Int, price: Int }

pub type Shop { pub readonly stock: List<Pebble> = [], pub readonly sales: List<Sale> = [] }

pub fn Shop.new() -> Shop { Shop {} }

pub fn worth(pebbles: [Pebble]) -> Int { pebbles.sum(pebble => pebble.price) }

pub spec fn Shop.takings(self) -> Int { @sales.sum(sale => sale.price) }

// How many times a stone has come to market, whether it's still in stock or has been sold.
pub spec fn Shop.arrivals(self, id: Int) -> Int {
  @stock.count(pebble => pebble.id == id) + @sales.count(sale => sale.id == id)
}

pub fn Shop.add(edit self, id: Int, stone: Stone) {
  proved require any buyer: Buyer { buyer.offer(stone.rock, measure(stone.outline)) > 0 }
  claim @stock.size == old @stock.size + 1 and @stock[..old @stock.size] == old @stock
  claim @stock.last() is some(pebble) and pebble.id == id and pebble.stone == stone
  claim @sales == old @sales
  claim every other: Int {
    @arrivals(other) == (old self).arrivals(other) + Int(other == id)
  }

  claim never panics

  bid = market.best_bid(Buyer.all, stone.rock, stone.outline)
    else panic("pickers take only what sells")
  @stock.push(Pebble { id, stone, buyer: bid.buyer, price: bid.price })
}

// Sells those of these pebbles that are in stock, at a multiple of their price, and returns the
// takings.
pub fn Shop.sell(edit self, ids: [Int], multiple: Size) -> Int {
  claim result
    == multiple * old @stock.filter(pebble => ids.has(pebble.id)).sum(pebble => pebble.price)
  claim @stock == old @stock.filter(pebble => not ids.has(pebble.id))
  claim result >= 0
  claim every id: Int { @arrivals(id) == (old self).arrivals(id) }
  claim @takings() == (old self).takings() + result
  claim every pebble in old @stock {
    if ids.has(pebble.id) {
      any sale in @sales {
        sale.id == pebble.id and sale.price == multiple * pebble.price
      }
    }
  }

  sold = @stock.filter(pebble => ids.has(pebble.id))
  @stock.retain(pebble => not ids.has(pebble.id))
  for done, pebble in sold {
    invariant @sales.size == old @sales.size + done
    invariant every index in 0..done {
      sale = @sales[old @sales.size + index]
      sale.id == sold[index].id and sale.price == multiple * sold[index].price
    }

    invariant every id: Int {
      @sales.count(sale => sale.id == id)
        == old @sales.count(sale => sale.id == id) + sold[..done].count(other => other.id == id)
    }

    invariant @sales.sum(sale => sale.price)
      == old @sales.sum(sale => sale.price) + multiple * sold[..done].sum(other => other.price)

    @sales.push(Sale { id: pebble.id, price: multiple * pebble.price })
  }

  multiple * worth(sold)
}

// Each of these pebbles is in the stock, and none is listed twice.
pub spec fn is_picked_from(pebbles: [Pebble], stock: [Pebble]) -> Bool {
  (every pebble in pebbles { stock.has(pebble) })
    and every id: Int { pebbles.count(pebble => pebble.id == id) <= 1 }
}

// These pebbles have left the stock, and no others have.
pub spec fn has_sold(now: Shop, was: Shop, pebbles: [Pebble]) -> Bool {
  now.stock == was.stock.filter(pebble => not pebbles.map(sold => sold.id).has(pebble.id))
}

// Selling by id pays for just the pebbles that the ids were read from.
pub proof fn ids_find_the_same_worth(pebbles: [Pebble], stock: [Pebble]) {
  require is_picked_from(pebbles, stock)
  require every id: Int { stock.count(pebble => pebble.id == id) <= 1 }
  claim stock
      .filter(pebble => pebbles.map(other => other.id).has(pebble.id))
      .sum(pebble => pebble.price)
    == pebbles.sum(pebble => pebble.price)

  if pebbles.last() is some(last) {
    rest = pebbles[..pebbles.size - 1]
    ids_find_the_same_worth(rest, stock)

    // The last id finds one more pebble in the stock, and that's the last pebble.
    at = stock.find(last) else never
    prove rest.count(pebble => pebble.id == last.id) == 0
    prove not rest.map(other => other.id).has(last.id)
    prove stock.count(pebble => pebble.id == last.id) <= 1
    prove every i, pebble in stock { i == at or pebble.id != last.id }
    sum_differs_at(
      stock,
      at,
      pebble => if pebbles.map(other => other.id).has(pebble.id) { pebble.price } else { 0 },
      pebble => if rest.map(other => other.id).has(pebble.id) { pebble.price } else { 0 },
    )
  }
}
