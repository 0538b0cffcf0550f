// The ledger is a dialog with each rock's account. It opens by itself, with a verdict, when the
// lease ends.
import fields
import extra/data_table { column }
import widgets/dialog
import ../rules/game { Game }
import ../rules/rock { Rock }
import ../rules/shop { Sale }
import ../state/questions
import ../state/session
import ../words
import ./picture { Picture }
import ./sight

table Rank | title: Str            | least: Int {
  hawker   | "Rubble Hawker"       | 0
  carter   | "Cobble Carter"       | 1000_00
  dealer   | "Pebble Dealer"       | 5000_00
  merchant | "Stone Merchant"      | 10_000_00
  master   | "Master of the River" | 14_000_00
}

fn rank_for(money: Int) -> Rank {
  Rank.all.last_where(rank => money >= rank.least) else :hawker
}

pub view Ledger(on.close) {
  live dearest = session.game.shop.sales.max_by(sale => sale.price)

  // This is a task, since the verdict can come while the ledger is open, on catching up with a tab
  // that has finished the lease.
  task come_into_sight {
    restart on session.game.is_over()

    sight.bring(:ledger)
  }

  fn start_over() {
    if not session.game.is_over() and not await is_sure() { return }
    session.start_over()
    await on.close()
  }

  <dialog.Dialog
    aria-label="Ledger"
    class="ledger"
    data-sight={sight.mark(:ledger)}
    on.close={on.close()}
  >
    <div class="stack">
      if session.game.is_over() {
        <Verdict money={session.game.money}/>
      } else {
        <h2>"The ledger"</h2>
      }
      <Accounts/>
      if @dearest is some(sale) { <Finest sale={sale}/> }
      <div class="actions">
        <button on.click={await start_over()}>"Start a new lease"</button>
        <button class="primary" autofocus on.click={on.close()}>"Back to the river"</button>
      </div>
    </div>
  </dialog.Dialog>
}

fn is_sure() -> Bool {
  await questions.ask(
    "Give up this lease?",
    "Your money and your stones will be lost.",
    "Give it up",
    is_destructive: true,
  )
}

view Verdict(money: Int) {
  live earned = rank_for(money)

  <div class="verdict">
    <p>"The lease is over, and you retire with {words.money(money)} as a"</p>
    <h2>{@earned.title}</h2>
    if Rank.all.first_where(rank => money < rank.least) is some(next) {
      <p class="muted">"A {next.title} would have {words.money(next.least)}."</p>
    }
  </div>
}

data Account {
  rock: Text,
  tipped: Int,
  in_river: Int,
  collected: Int,
  sand: Int,
  at_sea: Int,
  takings: Int,
}

Account is fields.Fields

fn account(game: Game, rock: Rock) -> Account {
  stones = game.bed.stones.filter(stone => stone.rock == rock)
  sales = game.shop.sales.filter(sale => game.bed.stones[sale.id].rock == rock)
  Account {
    rock: rock.title,
    tipped: stones.size,
    in_river: stones.count(stone => stone.fate == :in_river),
    collected: stones.count(stone => stone.fate == :collected),
    sand: stones.count(stone => stone.fate == :sand),
    at_sea: stones.count(stone => stone.fate == :at_sea),
    takings: sales.sum(sale => sale.price),
  }
}

view Accounts() {
  live accounts = Rock.all.map(rock => account(session.game, rock)).filter(row => row.tipped > 0)
  live columns = [
    column("rock", "Rock"),
    column("tipped", "Tipped", numeric: true),
    column("in_river", "In the river", numeric: true),
    column("collected", "Collected", numeric: true),
    column("sand", "Sand", numeric: true),
    column("at_sea", "At sea", numeric: true),
    column("takings", "Pebbles sold for", numeric: true),
  ]
  live table = data_table.table(@accounts, row => row.rock, @columns)

  <data_table.Table table={@table} label="Stones by rock" empty="Nothing has been tipped.">
    view cell(row, field) {
      if field == "takings" { {words.money(row.takings)} } else { {@table.cell_text(row, field)} }
    }
  </data_table.Table>
}

view Finest(sale: Sale) {
  stone = session.game.bed.stones.get(sale.id) else return
  stages = stone.history(10)

  <figure>
    <Picture
      subject={:filmstrip(sale.id, stages)}
      width={70 * stages.size}
      height={70}
      label="Its journey"
    />
    <figcaption>
      "Your finest sale was {stone.rock.name} no. {sale.id + 1}, which rolled "
      "{words.kilometers(Int(stone.place) - stone.tipped_at)} and fetched {words.money(sale.price)}."
    </figcaption>
  </figure>
}
