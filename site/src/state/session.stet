// The game that's being played, and the journal of its moves. Each change is saved as it's made.
import widgets/toasts
import ../rules/game { Game, Move, Refusal }
import ../rules/journal { Entry, Journal }
import ../rules/quarry { Batch }
import ../rules/river { Place }
import ../rules/rock { Rock }
import ./choosing
import ./clock
import ./following
import ./saves

pub var journal = Journal { seed: 0 }
pub var game = Game(0)

// How many moves have been made and games begun in this tab.
var changes = 0

// The game is the same for as long as this is.
pub data Standing { changes: Int, month: Size }
pub live standing = Standing { changes: @changes, month: @game.month }

task open { resume() }

pub fn resume() {
  if saves.load() is some((found, played)) { begin(found, played) } else { begin_afresh() }
}

pub fn start_over() {
  begin_afresh()
  save()
}

fn begin_afresh() {
  seed = Random.below(1_000_000)
  begin(Journal { seed }, Game(seed))
}

fn begin(take record: Journal, take played: Game) {
  @journal = record
  @game = played
  @changes += 1
  clock.reset()
  saves.take_over()
  choosing.cancel()
  following.reset()
}

// Each of these returns whether its moves were made. If they weren't, the player is told why.
pub fn make(move: Move) -> Bool { attempt(move, 1, () => @game.make(move)) }

pub fn tip(rock: Rock, place: Place, loads: Batch) -> Bool {
  attempt(:tip(rock, place), loads, () => @game.tip(rock, place, loads))
}

fn attempt(move: Move, times: Size, make_all: fn() fails Refusal) -> Bool {
  make_all() catch refusal {
    toasts.show(refusal.words, kind: :warning)
    return false
  }

  // There's one save for them all, so a reload can't find only some of them.
  @changes += times
  for _ in 0..times { @journal.entries.push(Entry { month: @game.month, move }) }
  save()
  true
}

pub fn pass_month() {
  @game.pass_month()
  following.begin_if_idle()
  save()
}

fn save() {
  @journal.month = @game.month
  saves.write(@journal)
}
