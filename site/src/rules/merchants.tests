// Whole leases, played by simple plans, which keep the game's balance in view.
import json
import ./commission { Commission }
import ./game { Game, Move }
import ./journal { Entry, Journal, Month }
import ./market { Buyer }
import ./station { Station }

pub const patient_plan: List<Move> = [
  :tip(:sandstone, 12),
  :tip(:sandstone, 12),
  :tip(:sandstone, 12),
  :build(36),
  :set_routine(:sandstone, :tip(12)),
  :buy_rights(:slate),
  :tip(:slate, 62),
  :tip(:slate, 62),
  :tip(:slate, 62),
  :set_routine(:slate, :tip(62)),
  :build(120),
  :instruct(Station { place: 120, rocks: [:sandstone, :slate, :granite] }),
  :buy_rights(:granite),
  :tip(:granite, 62),
  :tip(:granite, 62),
  :set_routine(:granite, :tip(62)),
  :buy_rights(:marble),
  :tip(:marble, 42),
  :tip(:marble, 42),
  :set_routine(:marble, :tip(42)),
  :buy_rights(:jasper),
  :tip(:jasper, 0),
  :tip(:jasper, 0),
  :set_routine(:jasper, :tip(0)),
  :build(190),
  :build(205),
]

const more_stations: List<Move> = [
  :build(114),
  :instruct(Station { place: 114, rocks: [:slate, :granite] }),
  :build(126),
  :instruct(Station { place: 126, rocks: [:slate, :granite] }),
  :build(180),
  :build(220),
]

pub const master_plan = patient_plan + more_stations

const hasty_plan: List<Move> = [
  :set_routine(:sandstone, :sell),
  :buy_rights(:slate), :set_routine(:slate, :sell),
  :buy_rights(:granite), :set_routine(:granite, :sell),
  :buy_rights(:marble), :set_routine(:marble, :sell),
  :buy_rights(:jasper), :set_routine(:jasper, :sell),
]

const old_save_text: Str = embed "old_save.json"

// A lease with every kind of move and of rock, as it's saved in a player's browser.
pub fn old_save() -> Journal { json.decode<Journal>(old_save_text) }

// The same lease in another month, with only its moves up to then.
pub fn old_save_until(month: Month) -> Journal {
  saved = old_save()
  Journal { ..saved, month, entries: saved.entries.filter(entry => entry.month <= month) }
}

// Sells whatever comes in, and makes the plan's moves in order, each as soon as it can be made.
pub fn play(seed: Int, plan: [Move], months: Month) -> (Game, Journal) {
  var played = Game(seed), journal = Journal { seed, month: months }, next = 0
  sales =
    Commission.all.map(order => Move.deliver(order)) + Buyer.all.map(buyer => Move.sell(buyer))
  for _ in 0..months {
    for sale in sales { _ = attempt(edit played, edit journal, sale) }
    while next < plan.size and attempt(edit played, edit journal, plan[next]) { next += 1 }
    played.pass_month()
  }

  (played, journal)
}

pub fn attempt(edit played: Game, edit journal: Journal, move: Move) -> Bool {
  played.make(move) catch _ { return false }
  journal.entries.push(Entry { month: played.month, move })
  true
}

test "over a whole lease, the river makes several times what rubble does" {
  set_time_limit(120s)
  seed = each(1, 2)
  (patient, hasty) = (play(seed, patient_plan, 480).0, play(seed, hasty_plan, 480).0)
  expect hasty.money > 1000_00 and patient.money > 3 * hasty.money
}

test "more stations catch enough of what slips past to earn the highest rank" {
  set_time_limit(120s)
  expect play(1, master_plan, 480).0.money >= 14_000_00
}
