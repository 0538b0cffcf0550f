// What became of every stone, in a line under the map.
import ../rules/stone { Fate }
import ../state/session
import ../words

pub view Tally(on.open) {
  <div class="tally">
    <dl>
      <Figure
        title="Tipped"
        count={session.game.bed.stones.size}
        weight={session.game.bed.tipped_weight}
      />
      for fate in Fate.all {
        <Figure
          title={fate.title}
          count={session.game.bed.count(fate)}
          weight={session.game.bed.weight(fate)}
        />
      }
    </dl>
    <button class="small" on.click={on.open()}>"Ledger"</button>
  </div>
}

view Figure(title: Str, count: Int, weight: Int) {
  <div>
    <dt>{title}</dt>
    <dd><b>{count.with_commas()}</b> " " <small>{words.weight(weight)}</small></dd>
  </div>
}
