// The game that's being played, and the journal of its moves. Each change is saved as it's made.
import widgets/toasts
import ../rules/aim { Aim, forecast_of_load, forecast_of_river, place_for_station }
import ../rules/forecast { Forecast }
import ../rules/game { Game, Move, Refusal }
import ../rules/journal { Entry, Journal }
import ../rules/quarry { Batch }
import ../rules/river { Place }
import ../rules/rock { Rock }
import ./clock
import ./saves

pub var journal = Journal { seed: 0 }
pub var game = Game(0)

// How many moves have been made and games begun in this tab.
var changes = 0

// The game is the same for as long as this is.
pub data Standing { changes: Int, month: Size }
pub live standing = Standing { changes: @changes, month: @game.month }

// What's being placed on the river, if anything. Time stands still meanwhile. A place that the
// mouse passes over stands in for the chosen one only until it leaves the map.
var chosen: Aim? = none
var hovered: Place? = none

// How often the player has set out to choose a place, even while already choosing one.
pub var times_aimed = 0

pub live aim = @chosen.map(it => {
  Aim { cargo: it.cargo.limited_to_yard(@game), place: @hovered else it.place }
})

pub live forecast = match @aim {
  some(Aim { cargo: :loads(rock, _), place }) => forecast_of_load(@game, rock, place)
  some(Aim { cargo: :station, .. }) => @river_forecast
  none => Forecast([])
}

// This is apart from `forecast` so that it isn't worked out again whenever the mark moves. It's
// slow, but a live value is worked out only when it's read.
live river_forecast = forecast_of_river(@game)

// The id of the stone that's being followed.
pub var followed: Int? = none

// The keyboard gets to the river's stones only by going on from the one that's followed.
tested claim if @followed is some(id) {
  0 <= id < @game.bed.stones.size
} else {
  @game.bed.count(:in_river) == 0
}

task open { resume() }

pub fn resume() {
  if saves.load() is some((found, played)) { begin(found, played) } else { begin_afresh() }
}

pub fn start_over() {
  begin_afresh()
  save()
}

fn begin_afresh() {
  seed = Random.below(1_000_000)
  begin(Journal { seed }, Game(seed))
}

fn begin(take record: Journal, take played: Game) {
  @journal = record
  @game = played
  @changes += 1
  clock.reset()
  saves.take_over()
  @followed = none
  cancel_aim()
  follow_next()
}

// Each of these returns whether its moves were made. If they weren't, the player is told why.
pub fn make(move: Move) -> Bool { attempt(move, 1, () => @game.make(move)) }

fn tip(rock: Rock, place: Place, loads: Batch) -> Bool {
  attempt(:tip(rock, place), loads, () => @game.tip(rock, place, loads))
}

fn attempt(move: Move, times: Size, make_all: fn() fails Refusal) -> Bool {
  make_all() catch refusal {
    toasts.show(refusal.words, kind: :warning)
    return false
  }

  // There's one save for them all, so a reload can't find only some of them.
  @changes += times
  for _ in 0..times { @journal.entries.push(Entry { month: @game.month, move }) }
  save()
  true
}

pub fn pass_month() {
  @game.pass_month()
  if @followed is none { follow_next() }
  save()
}

fn save() {
  @journal.month = @game.month
  saves.write(@journal)
}

pub fn aim_load(rock: Rock) {
  @times_aimed += 1
  take_aim(Aim { cargo: :loads(rock, 1), place: @journal.last_tipping_place(rock) })
}

pub fn aim_station() {
  @times_aimed += 1
  take_aim(Aim { cargo: :station, place: place_for_station(@game, @river_forecast) })
}

fn take_aim(aim: Aim) {
  @chosen = aim
  @hovered = none
}

pub fn hover_over(place: Place?) { @hovered = place }

pub fn aim_at(place: Place) {
  if @chosen is some(chosen) { take_aim(Aim { ..chosen, place }) }
}

pub fn choose_loads(count: Batch) {
  if @chosen is some(chosen) and chosen.rock() is some(rock) {
    @chosen = Aim { ..chosen, cargo: :loads(rock, count) }
  }
}

pub fn confirm_aim() {
  confirmed = @aim else return
  match confirmed.cargo {
    :loads(rock, count) => if tip(rock, confirmed.place, count) {
      follow(@game.bed.stones.size - 1)
    }
    :station => if make(:build(confirmed.place)) { cancel_aim() }
  }
}

pub fn cancel_aim() { @chosen = none }

pub fn follow(id: Int) {
  @followed = id
  cancel_aim()
}

// Follows the next stone that's still in the river, if there is one.
pub fn follow_next() {
  count = @game.bed.stones.size
  for step in 1..=count {
    id = ((@followed else -1) + step) % count
    if @game.bed.stones[id].fate == :in_river { return follow(id) }
  }
}
