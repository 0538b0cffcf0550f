// The market: the open commissions, and a tray of collected pebbles for each buyer.
import ../draw/chart
import ../rules/commission { Commission, premium }
import ../rules/market { Buyer }
import ../rules/shop { Pebble, worth }
import ../state/session
import ../words
import ./loupe
import ./move_button { MoveButton }
import ./picture { Picture }
import ./sight

const pebbles_in_a_row = 7

table taste(buyer: Buyer) -> Str {
  :gardener => "Plump cobbles"
  :paver    => "Slim pebbles"
  :jeweler  => "Round beads"
}

// The buyers come first, so that their buttons don't move as commissions come and go.
pub view Market() {
  <ul class="entries" tabindex="-1">
    for buyer in Buyer.all { <Stall buyer={buyer}/> }
    for order in Commission.all {
      if session.game.wanted(order) > 0 { <Order order={order}/> }
    }
  </ul>
}

view Stall(buyer: Buyer) {
  live pebbles = session.game.tray(buyer)

  <li class="stall {buyer.name}" data-sight={sight.mark(:entry)}>
    <header data-sight={sight.mark(:entry_heading)}>
      <h3 style.color={chart.color(buyer)}>{buyer.title}</h3>
      <MoveButton class="small primary sell" move={:sell(buyer)}>
        if @pebbles.is_empty() {
          "None to sell"
        } else {
          "Sell {@pebbles.size} for {words.money(worth(@pebbles))}"
        }
      </MoveButton>
    </header>
    <p class="muted">
      "{taste(buyer)}: {buyer.shortest} to {buyer.longest} mm, at least {buyer.smoothness}% smooth, "
      "and {words.ratio(buyer.roundest)} to {words.ratio(buyer.slimmest)} times as long as wide."
    </p>
    <Tray pebbles={@pebbles}/>
  </li>
}

view Order(order: Commission) {
  live pebbles = session.game.set_aside(order)
  live takings = words.money(premium * worth(@pebbles))

  <li class="order">
    <h3>{commission.title(order)}</h3>
    <p class="muted">
      "{taste(order.buyer)} of {order.rock.name}, at least {order.smoothness}% smooth. Triple price "
      "for {session.game.wanted(order)} more, until the end of year {order.last_year}."
    </p>
    if not @pebbles.is_empty() {
      <Tray pebbles={@pebbles}/>
      <MoveButton class="small primary deliver" move={:deliver(order)}>
        "Deliver {@pebbles.size} for {@takings}"
      </MoveButton>
    }
  </li>
}

// One row of pebbles at a time, with a button that goes on to the next row.
view Tray(pebbles: [Pebble]) {
  var turns = 0
  live first = @turns % max(Int(pebbles.size).ceil_div(pebbles_in_a_row), 1) * pebbles_in_a_row

  <div class="tray">
    for pebble in pebbles[@first..min(@first + pebbles_in_a_row, pebbles.size)] key pebble.id {
      <button
        class="plain"
        aria-label="Look at {pebble.stone.rock.name} no. {pebble.id + 1}"
        on.click={loupe.open(pebble.id)}
      >
        <Picture
          subject={:specimen(pebble.id, pebble.stone, pebble.buyer.longest)}
          width={40}
          height={40}
        />
      </button>
    }
    if pebbles.size > pebbles_in_a_row {
      <button class="plain more" aria-label="Show other pebbles" on.click={@turns += 1}>"…"</button>
    }
  </div>
}
