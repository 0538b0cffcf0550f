// The panel in which a place is chosen for a load or a station.
import ../draw/chart
import ../rules/aim { Aim, most_loads }
import ../rules/forecast { Forecast }
import ../rules/market { Buyer }
import ../rules/quarry { Batch }
import ../rules/river { Place, mouth }
import ../rules/rock { Rock }
import ../rules/tipping { LoadEstimate }
import ../state/choosing
import ../state/estimates
import ../state/session
import ../words
import ./picture { Picture }
import ./sight

pub fn open_for_loads(rock: Rock) {
  choosing.aim_load(rock)
  sight.bring(:survey)
}

pub fn open_for_station() {
  choosing.aim_station()
  sight.bring(:survey)
}

pub view Survey(aim: Aim) {
  live cost = words.money(aim.cost(session.game))
  live refusal = aim.refusal(session.game)
  live has_several = aim.rock() is some(rock) and most_loads(session.game, rock) > 1

  <form class="survey" class.several={@has_several} on.submit={choosing.confirm()}>
    <header data-sight={sight.mark(:survey_heading)}>
      <h2>
        match aim.cargo {
          :loads(rock, 1) => "Tip {rock.name} at {words.place(aim.place)}"
          :loads(rock, count) => "Tip {count} loads of {rock.name} at {words.place(aim.place)}"
          :station => "A station at {words.place(aim.place)}"
        }
      </h2>
      if @has_several and aim.cargo is :loads(rock, count) {
        <LoadPicker chosen={count} most={most_loads(session.game, rock)}/>
      }
      if @refusal is some(why) { <span class="danger" role="status">{why.words}</span> }
      <div class="actions">
        <button type="button" class="small" on.click={choosing.cancel()}>"Cancel"</button>
        <button id="confirm" class="small primary" disabled={@refusal is not none}>
          if aim.cargo == :station { "Build here, {@cost}" } else { "Tip here, {@cost} to cart" }
        </button>
      </div>
    </header>
    <div class="wide-only"><Chart aim={aim} width={860}/></div>
    <div class="narrow-only"><Chart aim={aim} width={340}/></div>
    <input
      data-sight={sight.mark(:slider)}
      type="range"
      aria-label="Place on the river"
      aria-valuetext={words.place(aim.place)}
      min="0"
      max={mouth}
      autofocus
      value={aim.place}
      on.input={choosing.aim_at(value)}
    />
    <Outlook aim={aim} forecast={choosing.forecast}/>
  </form>
}

view LoadPicker(chosen: Batch, most: Batch) {
  <div class="loads" role="group" aria-labelledby="loads">
    <span id="loads">"Loads"</span>
    <div class="segmented">
      for loads in 1..=most {
        <button
          type="button"
          class="small"
          aria-pressed={loads == chosen}
          on.click={choosing.choose_loads(loads)}
        >
          "{loads}"
        </button>
      }
    </div>
  </div>
}

// A station's chart is of a sample, so its heights aren't sums of money that anyone would be paid.
view Chart(aim: Aim, width: Int) {
  live stations = session.game.stations.map(station => station.place)

  <Picture
    subject={:chart(choosing.forecast, @stations, aim.place, aim.cargo != :station)}
    width={width}
    height={chart.height(width)}
    label="What the stones would fetch along the river"
  />
}

view Outlook(aim: Aim, forecast: Forecast) {
  <div class="outlook">
    <p id="outlook">
      if aim.cargo == :station { {for_station(forecast, aim.place)} } else { {for_load(forecast)} }
    </p>
    <p id="estimate">
      match estimates.of_aim {
        some(:load(load)) if aim.cargo is :loads(_, count) => "{for_tipping(load, count)}"
        some(:station(total))
          if estimates.of_trade is some(now) => "{for_site(total - now.total())}"
        else => ""
      }
    </p>
    <ul>
      for buyer in Buyer.all {
        <li><i style.background-color={chart.color(buyer)}></i>{buyer.title}</li>
      }
    </ul>
  </div>
}

fn for_load(forecast: Forecast) -> Text {
  best = forecast.best_place() else {
    end = if forecast.stuck_at is none { "reach the sea" } else { "stick for good" }
    return "From here it would {end} before anyone would buy it."
  }

  var text = "Worth most at {words.kilometers(best)}: {words.money(forecast.worth_at(best))}."
  if forecast.stranded_at is some(place) {
    text += " Needs high water at {words.kilometers(place)}."
  }

  if forecast.sand_at is some(place) { text += " Mostly sand by {words.kilometers(place)}." }
  if forecast.stuck_at is some(place) {
    text += " Mostly stuck for good by {words.kilometers(place)}."
  }

  text
}

fn for_station(forecast: Forecast, place: Place) -> Text {
  best = forecast.best_place()
    else return "Nothing in the river is on its way to being worth collecting."
  share = forecast.worth_at(place) * 100 / forecast.worth_at(best)
  "The stones now in the river are worth most near {words.kilometers(best)}, and about {share}% of that here."
}

fn for_tipping(load: LoadEstimate, loads: Batch) -> Text {
  takers = load.assumed.map(at => "A station at {words.kilometers(at)}") else "Your stations"
  source = if loads > 1 { " from the {loads} loads" } else { "" }
  when = ", half of it within {load.years_to_half.with_noun("year")}"
  "{takers} should take {words.estimate(load.worth, after: source + when)}."
}

fn for_site(gain: F64) -> Text {
  if words.about(-gain) is some(loss) { return "A station here would lose you {loss}." }
  "A station here would add {words.estimate(gain)}."
}
