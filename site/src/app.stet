import widgets/dialog
import widgets/toasts
import ./state/choosing
import ./state/clock
import ./state/following
import ./state/questions
import ./state/saves
import ./state/session
import ./views/advice { Advice, Welcome }
import ./views/ledger { Ledger }
import ./views/loupe { Loupe }
import ./views/office { Office }
import ./views/survey { Survey }
import ./views/tally { Tally }
import ./views/top_bar { TopBar }
import ./views/valley { Valley }

// Every question is put by `questions.ask`, which stops the clock until it's answered.
claim never uses dialog.confirm except [questions.ask]

var shows_ledger = false

fn open_ledger() {
  clock.set_speed(:paused)
  @shows_ledger = true
}

task close_the_lease {
  run while session.game.is_over()

  open_ledger()
}

view Page() {
  <div class="page light" on.keydown.escape={choosing.cancel()}>
    <TopBar/>
    <main>
      <div class="river">
        <Valley/>
        <Advice/>
        <Tally on.open={open_ledger()}/>
        <section class="bench">
          if choosing.aim is some(aim) {
            <Survey aim={aim} key={aim.rock()}/>
          } else if following.stone_id is some(id)
              and session.game.bed.stones.get(id) is some(stone) {
            <Loupe id={id} stone={stone}/>
          } else {
            <Welcome/>
          }
        </section>
      </div>
      <Office/>
    </main>
    if @shows_ledger { <Ledger on.close={@shows_ledger = false}/> }
    if saves.is_stale { <PlayedElsewhere/> }
    <dialog.ConfirmDialog/>
    <toasts.ToastList/>
  </div>
}

view PlayedElsewhere() {
  <dialog.AlertDialog aria-label="Another tab" class="stack" on.close={session.resume()}>
    <p>"This game has gone on in another tab."</p>
    <button class="primary" on.click={session.resume()}>"Carry on here"</button>
  </dialog.AlertDialog>
}
