// Which pebbles are set aside for each commission, and which are left in the buyers' trays.
part of game

// Each commission asks for something, and is open for some part of the lease.
claim every order: Commission {
  order.count > 0 and 1 <= order.first_year <= order.last_year <= years_in_the_lease
}

spec fn Game.received(self, commission: Commission) -> Int { @delivered.get(commission) else 0 }

// How many more pebbles a commission will take now.
pub fn Game.wanted(self, commission: Commission) -> Size {
  spec is_open = 12 * (commission.first_year - 1) <= @month < 12 * commission.last_year
  claim result == if is_open { commission.count - @received(commission) } else { 0 }

  if not commission.is_open_in(@year()) { return 0 }
  commission.count - (@delivered.get(commission) else 0)
}

// The pebbles that are set aside for a commission. The dearest go first, since they gain the most.
pub fn Game.set_aside(self, commission: Commission) -> List<Pebble> {
  spec suited = @shop.stock.filter(pebble => commission.accepts(pebble))
  claim is_picked_from(result, @shop.stock)
  claim result.size == min(suited.size, @wanted(commission))
  claim every pebble in result { commission.accepts(pebble) }
  claim every other in suited {
    result.has(other) or every pebble in result { pebble.price >= other.price }
  }

  if @wanted(commission) == 0 { return [] }
  var pebbles = @shop.stock.filter(pebble => commission.accepts(pebble))
  pebbles.sort_by(pebble => -pebble.price)
  pebbles.truncate(@wanted(commission))
  pebbles
}

// The pebbles that wait for a buyer, apart from those that are set aside.
pub fn Game.tray(self, buyer: Buyer) -> List<Pebble> {
  claim is_picked_from(result, @shop.stock)
  claim every pebble in @shop.stock {
    is_promised = any order in Commission.all { @set_aside(order).has(pebble) }
    result.has(pebble) == (pebble.buyer == buyer and not is_promised)
  }

  promised = Commission.all.flat_map(commission => @set_aside(commission).map(pebble => pebble.id))

  // These are the ids of just the pebbles that are set aside.
  prove every order in Commission.all {
    every kept in @set_aside(order) { promised.has(kept.id) }
  }

  prove every id in promised {
    any order in Commission.all {
      any kept in @set_aside(order) { kept.id == id }
    }
  }

  // No two pebbles share an id, so leaving out those ids leaves out just those pebbles.
  prove every one in @shop.stock {
    every other in @shop.stock { one.id != other.id or one == other }
  }

  prove every order in Commission.all {
    every kept in @set_aside(order) {
      every pebble in @shop.stock { kept.id != pebble.id or @set_aside(order).has(pebble) }
    }
  }

  prove every pebble in @shop.stock {
    if promised.has(pebble.id) {
      any order in Commission.all { @set_aside(order).has(pebble) }
    }
  }

  @shop.stock.filter(pebble => pebble.buyer == buyer and not promised.has(pebble.id))
}

fn Game.deliver(edit self, commission: Commission) {
  pebbles = @set_aside(commission)
  @delivered.get_or_insert(commission, 0) += pebbles.size
  @sell(pebbles, multiple: premium)
}
