// The ledger's dialog, which opens by itself with a verdict when the lease ends.
import widgets/dialog
import ../rules/shop { Sale }
import ../state/questions
import ../state/session
import ../words
import ./ledger { Accounts }
import ./picture { Picture }

table Rank | title: Str            | least: Int {
  hawker   | "Rubble Hawker"       | 0
  carter   | "Cobble Carter"       | 1000_00
  dealer   | "Pebble Dealer"       | 5000_00
  merchant | "Stone Merchant"      | 10_000_00
  master   | "Master of the River" | 14_000_00
}

fn rank_for(money: Int) -> Rank {
  Rank.all.last_where(rank => money >= rank.least) else :hawker
}

pub view Reckoning(on.close) {
  live dearest = session.game.shop.sales.max_by(sale => sale.price)

  // The button that gets the focus is at the foot, and would draw a long ledger down to it.
  task start_at_the_top {
    restart on session.game.is_over()

    Window.scroll("ledger", 0, 0)
  }

  fn start_over() {
    if not session.game.is_over() and not await is_sure() { return }
    session.start_over()
    await on.close()
  }

  <dialog.Dialog id="ledger" aria-label="Ledger" class="reckoning" on.close={on.close()}>
    <div class="stack">
      if session.game.is_over() {
        <Verdict money={session.game.money}/>
      } else {
        <h2>"The ledger"</h2>
      }
      <Accounts/>
      if @dearest is some(sale) { <Finest sale={sale}/> }
      <div class="actions">
        <button on.click={await start_over()}>"Start a new lease"</button>
        <button class="primary" autofocus on.click={on.close()}>"Back to the river"</button>
      </div>
    </div>
  </dialog.Dialog>
}

fn is_sure() -> Bool {
  await questions.ask(
    "Give up this lease?",
    "Your money and your stones will be lost.",
    "Give it up",
    is_destructive: true,
  )
}

view Verdict(money: Int) {
  live earned = rank_for(money)

  <div class="verdict">
    <p>"The lease is over, and you retire with {words.money(money)} as a"</p>
    <h2>{@earned.title}</h2>
    if Rank.all.first_where(rank => money < rank.least) is some(next) {
      <p class="muted">"A {next.title} would have {words.money(next.least)}."</p>
    }
  </div>
}

view Finest(sale: Sale) {
  stone = session.game.bed.stones.get(sale.id) else return
  stages = stone.history(10)

  <figure>
    <Picture
      subject={:filmstrip(sale.id, stages)}
      width={70 * stages.size}
      height={70}
      label="Its journey"
    />
    <figcaption>
      "Your finest sale was {stone.rock.name} no. {sale.id + 1}, which rolled "
      "{words.kilometers(Int(stone.place) - stone.tipped_at)} and fetched {words.money(sale.price)}."
    </figcaption>
  </figure>
}
