// A close look at the stone that's being followed.
import ../rules/game { Game }
import ../rules/market { Buyer }
import ../rules/river { strength }
import ../rules/shape { Shape, measure }
import ../rules/stone { Stone }
import ../state/following
import ../state/session
import ../words
import ./picture { Picture }
import ./sight
import ./valley

const frames = 8
const frame_side = 52

pub fn open(id: Int) {
  following.follow(id)
  sight.bring(:loupe)
}

pub view Loupe(id: Int, stone: Stone) {
  live stages = stone.history(frames)
  live found = measure(stone.outline)

  <div class="loupe" data-sight={sight.mark(:loupe)}>
    <div class="lens">
      <Picture
        subject={:portrait(id, @stages)}
        width={176}
        height={176}
        label="The stone, inside its earlier outlines"
      />
    </div>
    <header>
      <h2>"{stone.rock.title} no. {id + 1}"</h2>
      <p id="whereabouts" class="muted">{whereabouts(session.game, id, stone)}</p>
    </header>
    <div class="record">
      <Measurements weight={stone.weight} found={@found}/>
      <Picture
        subject={:filmstrip(id, @stages)}
        width={frames * frame_side}
        height={frame_side}
        label="The stone at each stage of its journey"
      />
    </div>
    <div class="side">
      <Offers stone={stone} found={@found}/>
      <div class="actions">
        <button class="small" aria-pressed={valley.is_riding} on.click={valley.toggle_riding()}>
          "Ride along"
        </button>
        <button
          class="small"
          disabled={session.game.bed.count(:in_river) == 0}
          on.click={following.next()}
        >
          "Next stone"
        </button>
      </div>
    </div>
  </div>
}

view Measurements(weight: Int, found: Shape) {
  <dl class="measurements">
    <div><dt>"Weight"</dt><dd>{words.weight(weight)}</dd></div>
    <div><dt>"Length"</dt><dd>"{found.length} mm"</dd></div>
    <div><dt>"Shape"</dt><dd>"{words.ratio(found.stretch)} : 1"</dd></div>
    <div><dt>"Smooth"</dt><dd>"{found.smoothness}%"</dd></div>
  </dl>
}

view Offers(stone: Stone, found: Shape) {
  <dl class="offers">
    for buyer in Buyer.all {
      <div>
        <dt>{buyer.title}</dt>
        if buyer.objection(found) is some(objection) {
          <dd class="muted">{objection.words}</dd>
        } else {
          <dd class="price">{words.money(buyer.offer(stone.rock, found))}</dd>
        }
      </div>
    }
  </dl>
}

fn whereabouts(game: Game, id: Int, stone: Stone) -> Text {
  place = words.place(stone.place)
  most = strength(stone.place, game.flow())
  match stone.fate {
    :in_river if stone.weight > most =>
      "Stuck at {place}. The current moves only {words.weight(most)}."
    :in_river => "Rolling through {place}. The current moves {words.weight(most)}."
    :collected => "Collected at {place}, and {after_collection(game, id)}."
    :sand => "Worn to sand at {place}."
    :at_sea => "Lost at sea."
  }
}

fn after_collection(game: Game, id: Int) -> Text {
  sale = game.shop.sales.first_where(sale => sale.id == id) else return "waiting at the market"
  "sold for {words.money(sale.price)}"
}
