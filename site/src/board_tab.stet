// What the team watches during the weekend.
import icons { Icon }
import ../../share/forecast
import ../../src/board { Board }
import ../../src/log
import ./job_card { JobCard }
import ./just_finished { JustFinished }
import ./lead_card { LeadCard }
import ./outlook { Outlook }
import ./server_time
import ./timeline { StepTimeline, UndoTimeline }
import ./times

pub view BoardTab(board: Board) {
  <Outlook checklist={board.checklist} details={board.details}/>
  <LatestNote id={board.id}/>
  if board.checklist.outcome is :retreat(_) {
    <GoingBack board={board}/>
  } else {
    <GoingForward board={board}/>
  }
}

view LatestNote(id: Text) {
  live latest = Server.log.latest_note(id)

  if @latest is some(some(note)) {
    <a class="latest-note" href="/changeovers/{id}?tab=log">
      <Icon name={icons.message_square}/>
      <span>
        {note.text} <small class="muted">" — {note.author}, {times.on_day(note.at)}"</small>
      </span>
    </a>
  }
}

view GoingForward(board: Board) {
  live legs = forecast.carrying_on(board.checklist, board.details, server_time.now)
  live in_list_order = @legs.sorted_by(leg => leg.position).map(leg => leg.slot)

  if @legs.is_empty() {
    <p class="empty">
      <span>
        "There are no steps yet. " <a href="/changeovers/{board.id}?tab=plan">"Write the plan"</a>
      </span>
    </p>
  }
  if board.checklist.outcome is :undecided {
    <div class="cards">
      <JobCard board={board} direction={:forward} slots={@in_list_order}/>
      <LeadCard board={board} work_ends_at={@legs.last()?.latest_end else server_time.now}/>
    </div>
    // This is below the cards, so that it doesn't move their buttons as it comes and goes.
    <JustFinished board={board}/>
  }
  if not @legs.is_empty() { <StepTimeline board={board} legs={@legs}/> }
}

view GoingBack(board: Board) {
  live slots = forecast.retreat(board.checklist, server_time.now)

  <JobCard board={board} direction={:back} slots={@slots}/>
  if not @slots.is_empty() { <UndoTimeline board={board} slots={@slots}/> }
}
