// Each January the quarries take turns to cut a load and follow their routines.
part of game

// What a quarry's routine adds to the purse if it's carried out, which is what its move would.
spec fn Game.routine_gain(self, rock: Rock) -> Int {
  match @quarries[Int(rock)].routine {
    :keep => 0
    :sell => @gain(:sell_rubble(rock))
    :tip(place) => @gain(:tip(rock, place))
  }
}

// The purse in the coming January, once this many quarries have had their one turn. A routine that
// can't be paid for when its turn comes is left out.
spec fn Game.purse_after_turns(self, turns: Int) -> Int {
  if turns <= 0 or turns > Rock.all.size { return @money }
  purse = @purse_after_turns(turns - 1)
  gain = @routine_gain(Rock.all[turns - 1])
  if purse + gain >= 0 { purse + gain } else { purse }
}

// A quarry has cut its yearly load, and has given up one load just if its routine was carried out.
// It shows an unpaid carter just if the routine wasn't.
spec fn is_quarry_after_turn(was: Quarry, now: Quarry, can_pay: Bool) -> Bool {
  used = Int(was.routine != :keep and can_pay)
  now.taken == was.taken + used
    and now.waiting == min(was.waiting + 1, 3) - used
    and now == Quarry { ..was, taken: now.taken, waiting: now.waiting, unpaid: now.unpaid }
    and match was.routine {
      :tip(place) if not can_pay => now.unpaid == quarry.cartage(was.rock, place)
      else => now.unpaid is none
    }
}

spec fn Game.can_pay_in_turn(self, rock: Rock) -> Bool {
  @purse_after_turns(Int(rock)) + @routine_gain(rock) >= 0
}

// Each quarry has had one turn. That has cost or paid just what the routines' moves would, and has
// taken just their loads.
spec fn has_worked_the_quarries(now: Game, was: Game) -> Bool {
  now.money == was.purse_after_turns(Rock.all.size) and every rock: Rock {
    Game.work_quarry(_, rock).calls.size == 1
      and is_quarry_after_turn(was.quarry(rock), now.quarry(rock), was.can_pay_in_turn(rock))
  }
}

// A routine that leaves its load in the yard shows an unpaid carter, and no other does.
spec fn has_lost_no_load_in_silence(now: Game, was: Game) -> Bool {
  every index, pit in now.quarries {
    (pit.unpaid is not none) == (pit.routine != :keep and pit.taken == was.quarries[index].taken)
  }
}

// Without a routine to tip or sell, a January costs nothing, pays nothing and tips nothing.
spec fn has_done_nothing_unasked(now: Game, was: Game) -> Bool {
  if every pit in was.quarries { pit.routine == :keep } {
    now.money == was.money and now.bed.stones.size == was.bed.stones.size
  }
}

// The river runs before the quarries are worked, and changes nothing that their turns depend on.
proof fn turns_go_alike(one: Game, other: Game, turns: Int) {
  require one.seed == other.seed and one.money == other.money and one.quarries == other.quarries
  claim every done in 0..=turns { one.purse_after_turns(done) == other.purse_after_turns(done) }

  if turns > 0 { turns_go_alike(one, other, turns - 1) }
}

fn Game.work_quarries(edit self) {
  proved require @month < 480
  claim has_worked_the_quarries(self, old self)
  claim has_lost_no_load_in_silence(self, old self)
  claim has_done_nothing_unasked(self, old self)
  claim @stations == old @stations and keeps_the_books(self, old self)
  claim @shop == old @shop and @logbook == old @logbook

  for done, rock in Rock.all {
    // The quarries so far have each been worked once.
    invariant every other: Rock {
      Game.work_quarry(_, other).calls.size == Int(Int(other) < done)
    }

    invariant @money == (old self).purse_after_turns(done)
    invariant every other: Rock {
      (was, now) = (old @quarry(other), @quarry(other))
      can_pay = (old self).can_pay_in_turn(other)
      if Int(other) < done { is_quarry_after_turn(was, now, can_pay) } else { now == was }
    }

    invariant has_done_nothing_unasked(self, old self)

    @work_quarry(rock)
  }
}

fn Game.work_quarry(edit self, rock: Rock) {
  proved require @month < 480
  spec routine = old @quarries[Int(rock)].routine
  spec gain = (old self).routine_gain(rock)
  spec can_pay = old @money + gain >= 0

  // The routine does what its move would by hand, or nothing if that can't be paid for.
  claim @money == old @money + (if can_pay { gain } else { 0 })
  claim every other: Rock {
    (was, now) = (old @quarry(other), @quarry(other))
    if other == rock { is_quarry_after_turn(was, now, can_pay) } else { now == was }
  }

  claim if can_pay and routine is :tip(place) {
    @bed.stones == old @bed.stones + (old self).stones_to_tip(rock, place)
  } else {
    @bed == old @bed
  }

  claim @seed == old @seed and @month == old @month and @stations == old @stations
  claim @shop == old @shop and @logbook == old @logbook and keeps_the_books(self, old self)

  claim Quarry.cut_load.calls.size == 1 and Game.make.calls.size == Int(routine != :keep)
  claim before Quarry.cut_load(pit) { pit.rock == rock }
  claim before Game.make(_, move) {
    Quarry.cut_load called
      and move
        == if routine is :tip(place) { Move.tip(rock, place) } else { Move.sell_rubble(rock) }
  }

  @quarries[Int(rock)].cut_load()
  move: Move = match @quarry(rock).routine {
    :keep => return
    :sell => :sell_rubble(rock)
    :tip(place) => :tip(rock, place)
  }

  // A routine has its rights and its load, so it can lack only the money for the carter.
  @make(move) catch _ { @quarries[Int(rock)].unpaid = @cost(move) }
}
