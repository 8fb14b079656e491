import ../answering
import ../commands
import ../rules/asked { Asked }
import ../state

// The one thing that can still be done about a prompt, if there is one. `when` tells its button
// from the others.
pub view Correction(asked: Asked, when: Str) {
  if asked.prompt.can_withdraw(state.now) {
    <button class="link" aria-label="Undo {when}" on.click={commands.withdraw(asked)}>
      "Undo"
    </button>
  } else if asked.status is :missed {
    <button class="link" aria-label="Not at work at {when}" on.click={commands.mark_away([asked])}>
      "Not at work"
    </button>
  } else if answering.is_set_aside(asked) {
    <button
      class="link"
      aria-label="Answer {when}"
      on.click={answering.take_up(asked, is_in_example: state.is_example)}
    >
      "Answer"
    </button>
  }
}
