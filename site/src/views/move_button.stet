import ../rules/game { Move }
import ../state/session

// A button that makes a move, and is disabled while the rules would refuse it.
pub view MoveButton(move: Move, children: view(), ...button) {
  <button disabled={session.game.refusal(move) is not none} on.click={_ = session.make(move)} ...>
    children()
  </button>
}
