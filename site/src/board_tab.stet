// What the team watches during the weekend.
import ../../src/board { Board }
import ./outlook { Outlook }

pub view BoardTab(board: Board) {
  <Outlook checklist={board.checklist} details={board.details}/>
}
