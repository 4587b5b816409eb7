// The finishes that the reader can still take back, in case one was pressed by mistake.
import calls
import icons { Icon }
import ../../share/checklist { Work }
import ../../src/board { Board }
import ../../src/work
import ./server_time
import ./step_parts { Owner }
import ./times

pub view JustFinished(board: Board) {
  live records = board.checklist.work.filter(record => {
    record.is_soon_enough_to_take_back(server_time.now) and board.recordable_ids.has(record.step_id)
  })

  if @records.is_empty() { return }
  <section class="card just-finished">
    <h2 class="eyebrow">"Just finished"</h2>
    <ul class="list">
      for record in @records key record.step_id { <Finish board={board} record={record}/> }
    </ul>
  </section>
}

view Finish(board: Board, record: Work) {
  live decision = calls.deciding_on(record)

  position = board.checklist.position_of(record.step_id) else return
  finished_at = record.finished_at else return
  step = board.checklist.steps[position]
  follower = board.checklist.first_follower(position)

  <li aria-label={step.details.title}>
    <div class="step-name">
      <p><b>{step.details.title}</b> <Owner board={board} step={step}/></p>
      <small class="when">
        "Finished {times.on_day(finished_at)}"
        if follower is some(started) {
          " · “{started.details.title}” waits for it and has started, so that can't be taken back."
        }
      </small>
    </div>
    <button
      disabled={follower is not none}
      on.click={await Server.work.take_back_finish(board.id, @decision.seen)}
    >
      <Icon name={icons.rotate_ccw}/>
      "Not finished yet"
    </button>
  </li>
}
