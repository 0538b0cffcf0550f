import widgets/dialog
import widgets/toasts
import ./session
import ./views/loupe { Loupe }
import ./views/office { Office }
import ./views/survey { Survey }
import ./views/top_bar { TopBar }
import ./views/valley { Valley }

view Page() {
  <div class="page light" on.keydown.escape={session.cancel_aim()}>
    <TopBar/>
    <main>
      <div class="river">
        <Valley/>
        <section class="bench">
          if session.aim is some(aim) {
            <Survey aim={aim}/>
          } else if session.followed is some(id)
              and session.game.bed.stones.get(id) is some(stone) {
            <Loupe id={id} stone={stone}/>
          }
        </section>
      </div>
      <Office/>
    </main>
    if session.is_stale { <PlayedElsewhere/> }
    <dialog.ConfirmDialog/>
    <toasts.ToastList/>
  </div>
}

view PlayedElsewhere() {
  <dialog.AlertDialog aria-label="Another tab" class="stack" on.close={session.resume()}>
    <p>"This game has gone on in another tab."</p>
    <button class="primary" on.click={session.resume()}>"Carry on here"</button>
  </dialog.AlertDialog>
}
