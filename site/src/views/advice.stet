// The welcome, and a line that leads a new player through their first sale.
import ../rules/game { Game }
import ../rules/rubble
import ../rules/stone { Stone }
import ../state/choosing
import ../state/clock { Speed }
import ../state/session
import ./office
import ./picture { Picture }
import ./survey

table Step | words: Str                                       | button: Str? {
  tip      | "You own a sandstone quarry. Start with a load of its rubble." | "Tip a load"
  build    | "Now you need someone downstream to collect it." | "Place a station"
  save_up  | "A station costs more than you have. Sell some loads rough to pay for one." | none
  run      | "The river does the rest."                       | "Let it run"
  watch    | "Click any stone to follow it while you wait."   | none
  sell     | "Your first pebbles are in."                     | "Go to market"
}

// It goes by the speed that was chosen, and not by whether time is passing. A question stops the
// clock too, and "Let it run" shouldn't appear behind one.
fn next_step(game: Game, speed: Speed) -> Step? {
  if game.is_over() or not game.shop.sales.is_empty() { return none }
  if not game.shop.stock.is_empty() { return :sell }
  has_load = game.quarries.any(pit => game.can_tip(pit.rock))
  if game.bed.count(:in_river) == 0 and game.can_tip(:sandstone) { return :tip }
  if game.stations.is_empty() and game.bed.count(:in_river) > 0 {
    if game.money >= game.station_price() { return :build }
    if has_load { return :save_up }
  }

  if speed == :paused { return :run }
  if game.bed.count(:in_river) > 0 { :watch } else { none }
}

fn take_step(step: Step) {
  match step {
    :tip => survey.open_for_loads(:sandstone)
    :build => survey.open_for_station()
    :run => clock.set_speed(:steady)
    :sell => office.open(:market)
    :save_up | :watch => return
  }
}

pub view Advice() {
  if choosing.aim is none and next_step(session.game, clock.speed) is some(step) {
    <div class="advice" role="status">
      <p>{step.words}</p>
      if step.button is some(label) and not (step == :sell and office.desk == :market) {
        <button class="small" on.click={take_step(step)}>{label}</button>
      }
    </div>
  }
}

fn example() -> List<Stone> {
  var piece = Stone(:jasper, rubble.load(1, :jasper, 0)[2], 0)
  piece.drift(400, 88)
  piece.history(9)
}

pub view Welcome() {
  <div class="welcome">
    <h2>"Rough stone goes in. Pebbles come out. Eventually."</h2>
    <Picture
      subject={:filmstrip(3, example())}
      width={9 * 92}
      height={92}
      label="A sharp stone, growing round"
    />
    <p>
      "Sell rubble today, or let the current round it and collect it downstream for far more. "
      "You have forty years."
    </p>
  </div>
}
