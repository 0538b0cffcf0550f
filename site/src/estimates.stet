// The estimates that are on show. They're worked out on another thread, so the map stays smooth.
import worker
import ./aim { Aim }
import ./prospects { LoadEstimate, Tipping, Trade, TradeEstimate }
import ./rules/weather { months_in_a_year }
import ./session { Standing }

// How long to wait if a worker's script couldn't be loaded.
const time_to_retry = 1s

// How long the mark has to rest before its place is estimated.
const time_to_settle = 80ms

data TradeAnswer { standing: Standing, estimate: TradeEstimate }

var trade_answer: TradeAnswer? = none

// While time runs, an answer lasts until the next January or the next move.
live is_trade_answered = @trade_answer?.standing is some(then)
  and then.changes == session.standing.changes
  and if session.is_running {
    then.month / months_in_a_year == session.game.year()
  } else {
    then.month == session.game.month
  }

// Last year's answer stays up in a running January until the new one comes, so that nothing blinks.
pub live of_trade = match @trade_answer {
  _ if session.game.is_over() => none
  some(answer) if @is_trade_answered => answer.estimate
  some(answer) if session.is_running and answer.standing.changes == session.standing.changes =>
    answer.estimate
  else => none
}

// The quarries that the last answer warned about, even if it's out of date.
pub live last_warned = @trade_answer?.estimate.better_rough else []

task estimate_trade {
  run while not session.game.is_over() and not @is_trade_answered

  while not @is_trade_answered {
    (standing, trade) = (session.standing, Trade(session.game))
    if await worker.run(() => trade.estimate()) is some(estimate) {
      @trade_answer = TradeAnswer { standing, estimate }
    } else {
      await sleep(time_to_retry)
    }
  }
}

// What's expected of a load or a station at the place that's being chosen.
pub type Prospect = load(LoadEstimate) | station(total: F64)

data AimAnswer { standing: Standing, aim: Aim, prospect: Prospect? }

var aim_answer: AimAnswer? = none

live is_aim_answered = @aim_answer?.standing == session.standing and @aim_answer?.aim == session.aim

// Time stands still while a place is chosen, so only an answer for this very place will do.
pub live of_aim = if @is_aim_answered { @aim_answer?.prospect } else { none }

// A job is left to finish when the mark moves, since stopping it would end its worker too.
task estimate_aim {
  run while session.aim is not none and not @is_aim_answered

  while not @is_aim_answered {
    (standing, asked) = (session.standing, session.aim else return)
    await sleep(time_to_settle)
    if session.standing != standing or session.aim != asked { continue }
    if await prospect_of(asked) is some(prospect) {
      @aim_answer = AimAnswer { standing, aim: asked, prospect }
    } else {
      await sleep(time_to_retry)
    }
  }
}

// This is none if no worker could be had, and some(none) if there's nothing to say.
fn prospect_of(asked: Aim) -> Prospect?? {
  place = asked.place
  match asked.cargo {
    :load(rock) => {
      tipping = Tipping(session.game, rock, place, asked.loads)
      await worker.run(() => tipping.estimate().map(it => Prospect.load(it)))
    }
    :station if session.game.has_station_near(place) => some(none)
    :station => {
      trade = Trade(session.game)
      await worker.run(() => some(Prospect.station(trade.total_with_station(place))))
    }
  }
}
