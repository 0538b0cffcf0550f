// The passing of a month.
part of game

spec fn keeps_the_books(now: Game, was: Game) -> Bool {
  (every order: Commission { now.received(order) == was.received(order) })
    and every index, pit in was.quarries {
      now.quarries[index].is_owned == pit.is_owned and now.quarries[index].routine == pit.routine
    }
}

spec fn has_logged(now: Game, was: Game) -> Bool {
  now.logbook.finds.size >= was.logbook.finds.size
    and now.logbook.finds[..was.logbook.finds.size] == was.logbook.finds
    and every id: Int {
      now.logbook.mentions(id) - was.logbook.mentions(id)
        == Int(is_collected(now.bed.stones, id)) - Int(is_collected(was.bed.stones, id))
    }
}

// Goes on to the next month, and lets its flow work on the stones.
pub fn Game.pass_month(edit self) {
  claim @bed.stones.size >= old @bed.stones.size
  claim every id, before in old @bed.stones { obeys_the_river(before, @bed.stones[id], @flow()) }
  claim @flow() == weather.flow_in_month(old @seed, @month)
  claim if old @month < 480 { @month == old @month + 1 } else { identical(self, old self) }
  claim @seed == old @seed and @stations == old @stations

  // The river runs once, with the new month's weather and luck, and what it does is kept.
  claim Bed.run.calls.size == Int(old @month < 480)
  claim before Bed.run(found, flow, stations, rng) {
    old @month < 480
      and found == old @bed
      and flow == weather.flow_in_month(old @seed, old @month + 1)
      and stations == old @stations
      and rng == random.stream(old @seed, -(old @month + 1))
  }

  claim every Bed.run(left) returned _ {
    every id, stone in left.stones { @bed.stones.get(id) == stone }
  }

  // The records gain just the stones that were collected this month.
  claim has_logged(self, old self)

  // The quarries are worked only in January, and each by its own routine.
  claim if @month % 12 != 0 or @month == 480 { @bed.stones.size == old @bed.stones.size }
  claim if @month % 12 != 0 { @quarries == old @quarries and @money == old @money }
  claim if @month % 12 == 0 and @month < 480 {
    every rock: Rock { Game.work_quarry(_, rock).calls.size == 1 }
  }

  // A January costs or pays just what its routines' moves would, and takes just their loads.
  claim if @month % 12 == 0 and @month < 480 {
    @money == (old self).purse_after_turns(Rock.all.size)
  }

  claim if @month % 12 == 0 and @month < 480 {
    every rock: Rock {
      is_quarry_after_turn(old @quarry(rock), @quarry(rock), (old self).can_pay_in_turn(rock))
    }
  }

  // No load is lost in silence: a routine that leaves its load in the yard shows an unpaid carter.
  claim if @month % 12 == 0 and @month < 480 {
    every index, pit in @quarries {
      (pit.unpaid is not none) == (pit.routine != :keep and pit.taken == old @quarries[index].taken)
    }
  }

  // The lease's end takes that away, and does nothing else to a quarry.
  claim if old @month == 479 {
    @quarries == (old @quarries).map(pit => Quarry { ..pit, unpaid: none })
  }

  // Time takes away no rights or routine, and forgets no delivery.
  claim keeps_the_books(self, old self)

  // Without a routine to tip or sell, waiting costs nothing and pays nothing until the end.
  claim if @month < 480 and (every pit in old @quarries { pit.routine == :keep }) {
    @money == old @money and @bed.stones.size == old @bed.stones.size
  }

  // Pebbles are sold only as the lease ends, when they all go at their plain price.
  claim before Shop.sell(_, _, multiple) { old @month == 479 and multiple == 1 }
  claim if old @month == 479 {
    @shop.stock.is_empty() and @money == old @money + @shop.takings() - (old @shop).takings()
  }

  if @is_over() { return }
  @month += 1
  @run_river()

  // The river itself sells nothing, so the last month's takings are all from the closing sale.
  prove @money == old @money and @shop.takings() == (old @shop).takings()
  if @is_over() {
    @sell(copy @shop.stock)
    for edit pit in @quarries { pit.unpaid = none }
  } else if @month % months_in_a_year == 0 {
    for done, rock in Rock.all {
      // The quarries so far have each been worked once.
      invariant every other: Rock {
        Game.work_quarry(_, other).calls.size == Int(Int(other) < done)
      }

      invariant @money == (old self).purse_after_turns(done)
      invariant every other: Rock {
        if Int(other) < done {
          is_quarry_after_turn(
            old @quarry(other),
            @quarry(other),
            (old self).can_pay_in_turn(other),
          )
        } else {
          @quarry(other) == old @quarry(other)
        }
      }

      @work_quarry(rock)
    }
  }
}

fn Game.run_river(edit self) {
  // The weather and the rubble use the streams from zero up.
  var rng = random.stream(@seed, -Int(@month))
  collected = @bed.run(@flow(), @stations, edit rng)
  for done, id in collected {
    invariant every other: Int {
      @shop.arrivals(other) == (old @shop).arrivals(other) + collected[..done].count_of(other)
    }

    invariant every other: Int {
      @logbook.mentions(other) == (old @logbook).mentions(other) + collected[..done].count_of(other)
    }

    @shop.add(id, @bed.stones[id])
    @logbook.add(id, @bed.stones[id], @stations)
  }
}
