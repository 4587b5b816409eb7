// What the team watches during the weekend.
import ../../src/board { Board }
import ./outlook { Outlook }
import ./timeline { StepTimeline, UndoTimeline }

pub view BoardTab(board: Board) {
  <Outlook checklist={board.checklist} details={board.details}/>
  if board.checklist.outcome is :retreat(_) {
    if not board.checklist.work.is_empty() { <UndoTimeline board={board}/> }
  } else if board.checklist.steps.is_empty() {
    <p class="empty">
      <span>
        "There are no steps yet. " <a href="/changeovers/{board.id}?tab=plan">"Write the plan"</a>
      </span>
    </p>
  } else {
    <StepTimeline board={board}/>
  }
}
