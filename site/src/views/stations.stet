// The collecting stations, and what each one's pickers are told to take.
import ../rules/market { Buyer }
import ../rules/river { Place }
import ../rules/rock { Rock }
import ../rules/station { Station }
import ../state/estimates
import ../state/questions
import ../state/session
import ../words
import ./sight
import ./survey

pub view Stations() {
  <ul class="entries" tabindex="-1">
    <li data-sight={sight.mark(:entry)}>
      <p class="muted">
        "Once a month, pickers wade in for any stone that's ready to sell. A fast stone can slip past "
        "them, and nobody wades in a spate. Untick whatever should roll on."
      </p>
      <button
        id="build"
        class="primary"
        data-sight={sight.mark(:entry_heading)}
        disabled={session.game.money < session.game.station_price() or session.game.is_over()}
        on.click={survey.open_for_station()}
      >
        "Build a station, {words.money(session.game.station_price())}"
      </button>
      if not session.game.stations.is_empty() and not session.game.is_over() {
        <p id="total">
          if estimates.of_trade is some(trade) {
            "Your stations should take {words.estimate(trade.total(), after: " more")}."
          }
        </p>
      }
    </li>
    for index, station in session.game.stations {
      <StationEntry number={index + 1} station={station}/>
    }
  </ul>
}

view StationEntry(number: Int, station: Station) {
  live rocks = Rock.all.filter(rock => session.game.quarry(rock).is_owned)
  live record = session.game.logbook.record(station.place)

  <li class="station">
    <header>
      <h3>"{number}. {words.place(station.place)}"</h3>
      <button
        class="small ghost"
        aria-label="Take down station {number}"
        disabled={session.game.refusal(:take_down(station.place)) is not none}
        on.click={take_down(station.place)}
      >
        "Take down"
      </button>
    </header>
    <p class="takings">
      "Has taken {@record.count.with_noun("pebble")}, worth {words.money(@record.worth)}."
      if estimates.of_trade?.shares.get(station.place) is some(share) {
        " Should take {words.estimate(share, after: " more")}."
      }
    </p>
    <div class="choices" role="group" aria-label="Whom to pick for">
      <small class="muted">"For"</small>
      for buyer in Buyer.all {
        <Choice
          is_on={station.buyers.has(buyer)}
          label={buyer.title}
          on.flip={instruct(Station { ..station, buyers: flipped(station.buyers, buyer) })}
        />
      }
    </div>
    <div class="choices" role="group" aria-label="What to pick">
      <small class="muted">"Take"</small>
      for rock in @rocks {
        <Choice
          is_on={station.rocks.has(rock)}
          label={rock.title}
          on.flip={instruct(Station { ..station, rocks: flipped(station.rocks, rock) })}
        />
      }
    </div>
  </li>
}

view Choice(is_on: Bool, label: Str, on.flip) {
  <label>
    <input type="checkbox" checked={is_on} disabled={session.game.is_over()} on.change={on.flip()}/>
    {label}
  </label>
}

fn flipped<T: Equal + Copy>(chosen: [T], item: T) -> List<T> {
  var others = chosen.filter(other => other != item)
  if not chosen.has(item) { others.push(item) }
  others
}

fn instruct(orders: Station) { _ = session.make(:instruct(orders)) }

action take_down(place: Place) {
  skip if running

  detail = "Its timber will fetch {words.money(session.game.station_refund())}."
  if await questions.ask("Take down this station?", detail, "Take it down") {
    _ = session.make(:take_down(place))
  }
}
