// The quarries: their rights, and what to do with each load.
import ../rules/game { years_in_the_lease }
import ../rules/market
import ../rules/quarry { Quarry, Routine }
import ../rules/rock { Rock }
import ../state/estimates
import ../state/session
import ../words
import ./move_button { MoveButton }
import ./picture { Picture }
import ./sight
import ./survey

table character(rock: Rock) -> Str {
  :sandstone => "Soft. Rounds fast, then wears to sand."
  :slate     => "Splits long and slim, as pavers like it."
  :granite   => "Hard and heavy. Waits for high water."
  :marble    => "Garden cobbles early, or beads later."
  :jasper    => "Small and very hard. Needs the whole river."
}

pub view Quarries() {
  <ul class="entries">
    for pit in session.game.quarries.sorted_by(pit => quarry.price_of_rights(pit.rock)) {
      <QuarryEntry pit={pit}/>
    }
  </ul>
}

view QuarryEntry(pit: Quarry) {
  live seed = session.game.seed
  live load = pit.next_load(@seed)
  live can_tip = session.game.can_tip(pit.rock)
  live has_january_left = session.game.year() + 1 < years_in_the_lease

  <li class="quarry {pit.rock.name}" data-sight={sight.mark(:entry)}>
    <div class="heap" class.bare={pit.waiting == 0}>
      <Picture subject={:heap(pit.rock, @load)} width={72} height={64}/>
    </div>
    <header data-sight={sight.mark(:entry_heading)}>
      <h3>{pit.rock.title}</h3>
      if pit.is_owned {
        <span class="yard muted">
          if pit.waiting > 0 {
            "{Int(pit.waiting).with_noun("load", "loads")} waiting"
          } else if @has_january_left {
            "Next load in January"
          } else {
            "No more loads"
          }
        </span>
      }
    </header>
    if pit.is_owned {
      <div class="actions">
        <button
          class="small primary tip"
          disabled={not @can_tip}
          on.click={survey.open_for_loads(pit.rock)}
        >
          "Tip in the river"
        </button>
        <MoveButton class="small rubble" move={:sell_rubble(pit.rock)}>
          "Sell rough, {words.money(market.rubble_price(pit.rock, @load))}"
        </MoveButton>
      </div>
      <RoutinePicker pit={pit}/>
      if pit.unpaid is some(cartage) {
        <p class="unpaid danger">
          "Not tipped this January: carting costs {words.money(cartage)}."
        </p>
      }
      // The line's room is kept while it's being worked out again, so that no button moves.
      if @has_january_left and pit.routine is :tip(_) and estimates.last_warned.has(pit.rock) {
        <p class="better-rough">
          if estimates.of_trade is not none { "Next January's load would earn more sold rough." }
        </p>
      }
    } else {
      <p class="muted">{character(pit.rock)}</p>
      <div class="actions">
        <MoveButton class="small rights" move={:buy_rights(pit.rock)}>
          "Buy the rights, {words.money(quarry.price_of_rights(pit.rock))}"
        </MoveButton>
      </div>
    }
  </li>
}

// It offers the place where this rock was last tipped by hand, beside the routine's own.
view RoutinePicker(pit: Quarry) {
  live latest = Routine.tip(session.journal.last_tipping_place(pit.rock))
  live routines = Set.of([Routine.keep, Routine.sell, pit.routine, @latest]).keys()

  <label class="routine">
    "Each January"
    <select
      disabled={session.game.is_over()}
      value={@routines.find(pit.routine) else 0}
      on.change={_ = session.make(:set_routine(pit.rock, @routines[value]))}
    >
      for index, routine in @routines key index {
        <option value="{index}">{describe(routine)}</option>
      }
    </select>
  </label>
}

fn describe(routine: Routine) -> Text {
  match routine {
    :keep => "keep the new load"
    :sell => "sell a load rough"
    :tip(place) => "tip at {words.kilometers(place)}"
  }
}
