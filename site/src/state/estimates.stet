// The estimates that are on show. They're worked out on another thread, so the map stays smooth.
import worker
import ../rules/aim { Aim }
import ../rules/tipping { LoadEstimate, Tipping }
import ../rules/trade { Trade, TradeEstimate }
import ../rules/weather { months_in_a_year }
import ./choosing
import ./clock
import ./session { Standing }

// How long to wait if a worker's script couldn't be loaded.
const time_to_retry = 1s

// How long the mark has to rest before its place is estimated.
const time_to_settle = 80ms

data TradeResult { standing: Standing, estimate: TradeEstimate }

var trade_result: TradeResult? = none

// While time runs, a result lasts until the next January or the next move.
live is_trade_fresh = @trade_result?.standing is some(then)
  and then.changes == session.standing.changes
  and if clock.is_running {
    then.month / months_in_a_year == session.game.year()
  } else {
    then.month == session.game.month
  }

// Last year's result stays up in a running January until the new one comes, so that nothing blinks.
pub live of_trade = match @trade_result {
  _ if session.game.is_over() => none
  some(last) if @is_trade_fresh => last.estimate
  some(last) if clock.is_running and last.standing.changes == session.standing.changes =>
    last.estimate
  else => none
}

// The quarries that the last result warned about, even if it's out of date.
pub live last_warned = @trade_result?.estimate.better_rough else []

task estimate_trade {
  run while not session.game.is_over() and not @is_trade_fresh

  while not @is_trade_fresh {
    (standing, trade) = (session.standing, Trade(session.game))
    if await worker.run(() => trade.estimate()) is some(estimate) {
      @trade_result = TradeResult { standing, estimate }
    } else {
      await sleep(time_to_retry)
    }
  }
}

// What's expected of a load or a station at the place that's being chosen.
pub type AimEstimate = load(LoadEstimate) | station(total: F64) | nothing_to_say

data AimResult { standing: Standing, aim: Aim, estimate: AimEstimate }

var aim_result: AimResult? = none

live is_aim_fresh = @aim_result?.standing == session.standing and @aim_result?.aim == choosing.aim

// Time stands still while a place is chosen, so only a result for this very place will do.
pub live of_aim = if @is_aim_fresh { @aim_result?.estimate } else { none }

// A job is left to finish when the mark moves, since stopping it would end its worker too.
task estimate_aim {
  run while choosing.aim is not none and not @is_aim_fresh

  while not @is_aim_fresh {
    (standing, aimed) = (session.standing, choosing.aim else return)
    await sleep(time_to_settle)
    if session.standing != standing or choosing.aim != aimed { continue }
    if await estimate_for(aimed) is some(estimate) {
      @aim_result = AimResult { standing, aim: aimed, estimate }
    } else {
      await sleep(time_to_retry)
    }
  }
}

// This is none only if no worker could be had.
fn estimate_for(aimed: Aim) -> AimEstimate? {
  place = aimed.place
  match aimed.cargo {
    :loads(rock, count) => {
      tipping = Tipping(session.game, rock, place, count)
      await worker.run(
        () => tipping.estimate().map(it => AimEstimate.load(it)) else :nothing_to_say
      )
    }
    :station if session.game.has_station_near(place) => :nothing_to_say
    :station => {
      trade = Trade(session.game)
      await worker.run(() => AimEstimate.station(trade.total_with_station(place)))
    }
  }
}
