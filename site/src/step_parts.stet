// What a step looks like wherever it's listed.
import ../../share/steps { Step }
import ../../src/board { Board }

pub view Owner(board: Board, step: Step) {
  if board.team.first_where(teammate => teammate.id == step.details.owner_id) is some(owner) {
    <small class="owner department-{owner.side.name}">
      "{owner.name} · {board.details.department(owner.side)}"
    </small>
  }
}
