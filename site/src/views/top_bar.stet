// The date, the weather, the clock's buttons and the purse.
import icons { Icon }
import ../rules/game { years_in_the_lease }
import ../rules/weather { spate }
import ../state/clock { Speed }
import ../state/session
import ../words

pub view TopBar() {
  <header>
    <h1>"The River Does the Work"</h1>
    <Almanac/>
    <div class="speeds" role="group" aria-label="Speed">
      for speed in Speed.all {
        <button
          aria-pressed={clock.speed == speed}
          disabled={session.game.is_over()}
          on.click={clock.set_speed(speed)}
        >
          match speed {
            :paused => <Icon name={icons.pause}/>
            :steady => <Icon name={icons.play}/>
            :fast => <Icon name={icons.fast_forward}/>
          }
          {speed.title}
        </button>
      }
    </div>
    <p id="money">{words.money(session.game.money)}</p>
  </header>
}

// A bar for each year of the lease, as tall as its flow. The almanac sees one year ahead.
view Almanac() {
  live seed = session.game.seed
  live this_year = session.game.year()

  <div class="almanac">
    <div class="today">
      if session.game.is_over() {
        <strong id="date">"The lease is over"</strong>
      } else {
        <strong id="date">"{words.date(session.game.month)} of {years_in_the_lease}"</strong>
        <span id="weather">
          if session.game.flow() >= spate {
            <b>"In spate: no picking"</b>
          } else {
            {weather.in_year(@seed, @this_year).title}
          }
          " · next: {weather.in_year(@seed, @this_year + 1).name}"
        </span>
      }
    </div>
    <div class="years" aria-hidden="true">
      for year in 0..years_in_the_lease {
        kind = weather.in_year(@seed, year)
        if year <= @this_year + 1 {
          <i
            class="known"
            class.flood={kind == :flood}
            class.now={year == @this_year}
            style.height="{kind.flow / 6}px"
          ></i>
        } else {
          <i></i>
        }
      }
    </div>
  </div>
}
