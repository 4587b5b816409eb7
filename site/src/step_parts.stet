// What a step looks like wherever it's listed.
import ../../share/durations { in_words }
import ../../share/steps { Direction, Step }
import ../../src/board { Board }
import ./lookups

pub view Owner(board: Board, step: Step) {
  if lookups.teammate(board, step.details.owner_id) is some(owner) {
    <small class="owner department-{owner.side.name}">
      "{owner.name} · {board.details.department(owner.side)}"
    </small>
  }
}

pub view Instructions(step: Step, direction: Direction) {
  (verb, text) = match direction {
    :forward => ("do", step.details.how_to_do)
    :back => ("undo", step.details.how_to_undo)
  }

  <p class="instructions">
    <strong>"{in_words(step.length(direction))} to {verb}. "</strong>
    {text}
  </p>
}
