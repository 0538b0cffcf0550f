// The passing of a month. The river runs, and then a January's quarries are worked, or the last
// month closes the lease.
part of game

pub fn Game.pass_month(edit self) {
  claim if old @month < 480 { @month == old @month + 1 } else { identical(self, old self) }
  claim @flow() == weather.flow_in_month(old @seed, @month)
  claim @seed == old @seed and @stations == old @stations and keeps_the_books(self, old self)

  // The river runs once, with the new month's weather and luck, and what it does is kept.
  claim Bed.run.calls.size == Int(old @month < 480)
  claim before Bed.run(found, flow, stations, rng) {
    old @month < 480
      and found == old @bed
      and flow == weather.flow_in_month(old @seed, old @month + 1)
      and stations == old @stations
      and rng == random.stream(old @seed, -(old @month + 1))
  }

  claim every Bed.run(left) returned _ {
    every id, stone in left.stones { @bed.stones.get(id) == stone }
  }

  claim has_obeyed_the_river(self, old self) and has_logged(self, old self)

  // Only a January or the lease's end touches the purse or a quarry, and only a January tips.
  claim if @month % 12 == 0 and @month < 480 {
    has_worked_the_quarries(self, old self)
      and has_lost_no_load_in_silence(self, old self)
      and has_done_nothing_unasked(self, old self)
  } else if old @month == 479 {
    has_closed_the_lease(self, old self)
  } else {
    @money == old @money and @quarries == old @quarries and @bed.stones.size == old @bed.stones.size
  }

  // Pebbles are sold only as the lease ends, and then at their plain price.
  claim before Shop.sell(_, _, multiple) { old @month == 479 and multiple == 1 }

  if @is_over() { return }
  @month += 1
  @run_river()
  if @is_over() {
    @close_the_lease()
  } else if @month % months_in_a_year == 0 {
    proof turns_go_alike(self, old self, Rock.all.size)
    @work_quarries()
  }
}

// Time takes away no rights or routine, and forgets no delivery.
spec fn keeps_the_books(now: Game, was: Game) -> Bool {
  (every order: Commission { now.received(order) == was.received(order) })
    and every index, pit in was.quarries {
      now.quarries[index].is_owned == pit.is_owned and now.quarries[index].routine == pit.routine
    }
}

// No stone has gone, and each has done only what the month's flow allows.
spec fn has_obeyed_the_river(now: Game, was: Game) -> Bool {
  now.bed.stones.size >= was.bed.stones.size
    and every id, stone in was.bed.stones { obeys_the_river(stone, now.bed.stones[id], now.flow()) }
}

// The records have gained just the stones that were collected this month.
spec fn has_logged(now: Game, was: Game) -> Bool {
  now.logbook.finds.size >= was.logbook.finds.size
    and now.logbook.finds[..was.logbook.finds.size] == was.logbook.finds
    and every id: Int {
      now.logbook.mentions(id) - was.logbook.mentions(id)
        == Int(is_collected(now.bed.stones, id)) - Int(is_collected(was.bed.stones, id))
    }
}

fn Game.run_river(edit self) {
  claim has_obeyed_the_river(self, old self) and has_logged(self, old self)
  claim @stations == old @stations and keeps_the_books(self, old self)

  // The river itself sells nothing, so the last month's takings are all from the closing sale.
  claim @money == old @money and @shop.takings() == (old @shop).takings()

  // The weather and the rubble use the streams from zero up.
  var rng = random.stream(@seed, -Int(@month))
  collected = @bed.run(@flow(), @stations, edit rng)
  for done, id in collected {
    invariant every other: Int {
      @shop.arrivals(other) == (old @shop).arrivals(other) + collected[..done].count_of(other)
    }

    invariant every other: Int {
      @logbook.mentions(other) == (old @logbook).mentions(other) + collected[..done].count_of(other)
    }

    @shop.add(id, @bed.stones[id])
    @logbook.add(id, @bed.stones[id], @stations)
  }
}

// The stock has all been sold, and the quarries have lost their unpaid carters and nothing else.
spec fn has_closed_the_lease(now: Game, was: Game) -> Bool {
  now.shop.stock.is_empty()
    and now.money == was.money + now.shop.takings() - was.shop.takings()
    and now.quarries == was.quarries.map(pit => Quarry { ..pit, unpaid: none })
    and now.bed.stones.size == was.bed.stones.size
}

fn Game.close_the_lease(edit self) {
  claim has_closed_the_lease(self, old self)

  @sell(copy @shop.stock)
  for edit pit in @quarries { pit.unpaid = none }
}
