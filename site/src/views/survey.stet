// The panel in which a place is chosen for a load or a station.
import ../aim { Aim }
import ../rules/river { Place, mouth }
import ../session
import ../words

pub view Survey(aim: Aim) {
  live cost = words.money(session.game.cost(aim.move()))
  live refusal = session.game.refusal(aim.move())

  <form class="survey" on.submit={session.confirm_aim()}>
    <header>
      <h2>
        match aim.cargo {
          :load(rock) => "Tip {rock.name} at {words.place(aim.place)}"
          :station => "A station at {words.place(aim.place)}"
        }
      </h2>
      if @refusal is some(why) { <span class="danger" role="status">{why.words}</span> }
      <button type="button" class="small" on.click={session.cancel_aim()}>"Cancel"</button>
      <button id="confirm" class="small primary" disabled={@refusal is not none}>
        if aim.cargo == :station { "Build here, {@cost}" } else { "Tip here, {@cost} to cart" }
      </button>
    </header>
    <input
      type="range"
      aria-label="Place on the river"
      aria-valuetext={words.place(aim.place)}
      min="0"
      max={mouth}
      autofocus
      value={aim.place}
      on.input={session.aim_at(value)}
    />
  </form>
}
