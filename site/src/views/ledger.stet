// What became of every stone: in a line under the map, and rock by rock in a table.
import fields
import extra/data_table { column }
import ../rules/game { Game }
import ../rules/rock { Rock }
import ../rules/stone { Fate }
import ../state/session
import ../words

pub view Tally(on.open) {
  <div class="tally">
    <dl>
      <Figure
        title="Tipped"
        count={session.game.bed.stones.size}
        weight={session.game.bed.tipped_weight}
      />
      for fate in Fate.all {
        <Figure
          title={fate.title}
          count={session.game.bed.count(fate)}
          weight={session.game.bed.weight(fate)}
        />
      }
    </dl>
    <button class="small" on.click={on.open()}>"Ledger"</button>
  </div>
}

view Figure(title: Str, count: Int, weight: Int) {
  <div>
    <dt>{title}</dt>
    <dd><b>{count.with_commas()}</b> " " <small>{words.weight(weight)}</small></dd>
  </div>
}

data Account {
  rock: Text,
  tipped: Int,
  in_river: Int,
  collected: Int,
  sand: Int,
  at_sea: Int,
  takings: Int,
}

Account is fields.Fields

fn account(game: Game, rock: Rock) -> Account {
  stones = game.bed.stones.filter(stone => stone.rock == rock)
  sales = game.shop.sales.filter(sale => game.bed.stones[sale.id].rock == rock)
  Account {
    rock: rock.title,
    tipped: stones.size,
    in_river: stones.count(stone => stone.fate == :in_river),
    collected: stones.count(stone => stone.fate == :collected),
    sand: stones.count(stone => stone.fate == :sand),
    at_sea: stones.count(stone => stone.fate == :at_sea),
    takings: sales.sum(sale => sale.price),
  }
}

pub view Accounts() {
  live accounts = Rock.all.map(rock => account(session.game, rock)).filter(row => row.tipped > 0)
  live columns = [
    column("rock", "Rock"),
    column("tipped", "Tipped", numeric: true),
    column("in_river", "In the river", numeric: true),
    column("collected", "Collected", numeric: true),
    column("sand", "Sand", numeric: true),
    column("at_sea", "At sea", numeric: true),
    column("takings", "Pebbles sold for", numeric: true),
  ]
  live table = data_table.table(@accounts, row => row.rock, @columns)

  <data_table.Table table={@table} label="Stones by rock" empty="Nothing has been tipped.">
    view cell(row, field) {
      if field == "takings" { {words.money(row.takings)} } else { {@table.cell_text(row, field)} }
    }
  </data_table.Table>
}
