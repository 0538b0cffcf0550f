import widgets/dialog
import widgets/toasts
import ./session
import ./views/quarries { Quarries }
import ./views/survey { Survey }
import ./views/top_bar { TopBar }
import ./views/valley { Valley }

view Page() {
  <div class="page light" on.keydown.escape={session.cancel_aim()}>
    <TopBar/>
    <main>
      <div class="river">
        <Valley/>
        <section class="bench">
          if session.aim is some(aim) { <Survey aim={aim}/> }
        </section>
      </div>
      <aside><Quarries/></aside>
    </main>
    if session.is_stale { <PlayedElsewhere/> }
    <toasts.ToastList/>
  </div>
}

view PlayedElsewhere() {
  <dialog.AlertDialog aria-label="Another tab" class="stack" on.close={session.resume()}>
    <p>"This game has gone on in another tab."</p>
    <button class="primary" on.click={session.resume()}>"Carry on here"</button>
  </dialog.AlertDialog>
}
