// The yes-or-no questions that the page puts to the player.
import widgets/dialog

// How many are waiting for an answer.
var waiting = 0

pub live is_waiting = @waiting > 0

// Asks for a yes or a no. Time stands still until then, and keeps the speed that it had.
pub fn ask(question: Str, detail: Str, accept: Str, is_destructive: Bool = false) -> Bool {
  @waiting += 1
  _answered = on_exit(() => @waiting -= 1)
  await dialog.confirm(question, detail: detail, accept: accept, is_destructive: is_destructive)
}
