// Simple plans, and a merchant who plays a lease by them.
import ../rules/commission { Commission }
import ../rules/game { Game, Move }
import ../rules/journal { Entry, Journal, Month }
import ../rules/market { Buyer }
import ../rules/station { Station }

pub const patient_plan: List<Move> = [
  :tip(:sandstone, 12),
  :tip(:sandstone, 12),
  :tip(:sandstone, 12),
  :build(36),
  :set_routine(:sandstone, :tip(12)),
  :buy_rights(:slate),
  :tip(:slate, 62),
  :tip(:slate, 62),
  :tip(:slate, 62),
  :set_routine(:slate, :tip(62)),
  :build(120),
  :instruct(Station { place: 120, rocks: [:sandstone, :slate, :granite] }),
  :buy_rights(:granite),
  :tip(:granite, 62),
  :tip(:granite, 62),
  :set_routine(:granite, :tip(62)),
  :buy_rights(:marble),
  :tip(:marble, 42),
  :tip(:marble, 42),
  :set_routine(:marble, :tip(42)),
  :buy_rights(:jasper),
  :tip(:jasper, 0),
  :tip(:jasper, 0),
  :set_routine(:jasper, :tip(0)),
  :build(190),
  :build(205),
]

const more_stations: List<Move> = [
  :build(114),
  :instruct(Station { place: 114, rocks: [:slate, :granite] }),
  :build(126),
  :instruct(Station { place: 126, rocks: [:slate, :granite] }),
  :build(180),
  :build(220),
]

pub const master_plan = patient_plan + more_stations

pub const hasty_plan: List<Move> = [
  :set_routine(:sandstone, :sell),
  :buy_rights(:slate), :set_routine(:slate, :sell),
  :buy_rights(:granite), :set_routine(:granite, :sell),
  :buy_rights(:marble), :set_routine(:marble, :sell),
  :buy_rights(:jasper), :set_routine(:jasper, :sell),
]

// Sells whatever comes in, and makes the plan's moves in order, each as soon as it can be made.
pub fn play(seed: Int, plan: [Move], months: Month) -> (Game, Journal) {
  var played = Game(seed), journal = Journal { seed, month: months }, next = 0
  sales =
    Commission.all.map(order => Move.deliver(order)) + Buyer.all.map(buyer => Move.sell(buyer))
  for _ in 0..months {
    for sale in sales { _ = attempt(edit played, edit journal, sale) }
    while next < plan.size and attempt(edit played, edit journal, plan[next]) { next += 1 }
    played.pass_month()
  }

  (played, journal)
}

pub fn attempt(edit played: Game, edit journal: Journal, move: Move) -> Bool {
  played.make(move) catch _ { return false }
  journal.entries.push(Entry { month: played.month, move })
  true
}
