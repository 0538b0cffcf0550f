// Choosing a place on the river for some loads or a station. Time stands still meanwhile.
import ../rules/aim { Aim, forecast_of_load, forecast_of_river, place_for_station }
import ../rules/forecast { Forecast }
import ../rules/quarry { Batch }
import ../rules/river { Place }
import ../rules/rock { Rock }
import ./following
import ./session

// A place that the mouse passes over stands in for the chosen one, only until it leaves the map.
var chosen: Aim? = none
var hovered: Place? = none

pub live aim = @chosen.map(it => {
  Aim { cargo: it.cargo.limited_to_yard(session.game), place: @hovered else it.place }
})

pub live forecast = match @aim {
  some(Aim { cargo: :loads(rock, _), place }) => forecast_of_load(session.game, rock, place)
  some(Aim { cargo: :station, .. }) => @river_forecast
  none => Forecast([])
}

// This is apart from `forecast` so that it isn't worked out again whenever the mark moves. It's
// slow, but a live value is worked out only when it's read.
live river_forecast = forecast_of_river(session.game)

pub fn aim_load(rock: Rock) {
  take_aim(Aim { cargo: :loads(rock, 1), place: session.journal.last_tipping_place(rock) })
}

pub fn aim_station() {
  take_aim(Aim { cargo: :station, place: place_for_station(session.game, @river_forecast) })
}

fn take_aim(aim: Aim) {
  @chosen = aim
  @hovered = none
}

pub fn hover_over(place: Place?) { @hovered = place }

pub fn aim_at(place: Place) {
  if @chosen is some(chosen) { take_aim(Aim { ..chosen, place }) }
}

pub fn choose_loads(count: Batch) {
  if @chosen is some(chosen) and chosen.rock() is some(rock) {
    @chosen = Aim { ..chosen, cargo: :loads(rock, count) }
  }
}

pub fn confirm() {
  confirmed = @aim else return
  match confirmed.cargo {
    :loads(rock, count) => if session.tip(rock, confirmed.place, count) {
      following.follow(session.game.bed.stones.size - 1)
    }
    :station => if session.make(:build(confirmed.place)) { cancel() }
  }
}

pub fn cancel() { @chosen = none }
