// The step or the undo job that's running or is next, with the button that records it.
import calls
import icons { Icon }
import widgets/dialog
import ../../share/durations { countdown }
import ../../share/forecast { Slot, Status }
import ../../share/steps { Direction, Step }
import ../../src/board { Board }
import ../../src/work
import ./server_time
import ./step_parts { Instructions, Owner }
import ./times

table heading(direction: Direction, status: Status) -> Str {
  :forward | :running => "Running now"
  :forward | _        => "Up next"
  :back    | :running => "Being undone"
  :back    | _        => "Undo next"
}

pub view JobCard(board: Board, direction: Direction, slots: [Slot]) {
  position = slots.find_where(slot => slot.status is not :finished) else return
  job = slots[position]

  <section class="card job">
    <h2 class="eyebrow">"{heading(direction, job.status)} · {position + 1} of {slots.size}"</h2>
    <div class="row">
      <div class="step-name">
        <h3>
          if direction is :back { "Undo: " } {job.step.details.title}
        </h3>
        <Owner board={board} step={job.step}/>
      </div>
      if board.recordable_ids.has(job.step.id) {
        if job.status is :running {
          <FinishButton key={job.step.id} board={board} direction={direction} job={job}/>
        } else {
          <StartButton key={job.step.id} board={board} direction={direction} step={job.step}/>
        }
      }
    </div>
    if direction is :back
        and board.checklist.was_interrupted()
        and board.checklist.undoing.is_empty() {
      <p class="alert warning">"This step was running when the retreat was called. Stop it now."</p>
    }
    <Instructions step={job.step} direction={direction}/>
    <p class="timing muted">
      if job.status is :running {
        <TimeLeft job={job} direction={direction}/>
      } else if direction is :forward {
        <WhenToStart board={board} step={job.step}/>
      }
    </p>
    if slots[position + 1..].first_where(it => it.step.details.owner_id == board.my_id)
        is some(mine) {
      <p class="my-next">
        "After this, your next job is "
        <b>{mine.step.details.title}</b>
        ", at about {times.on_day(mine.starts_at)}."
      </p>
    }
  </section>
}

view TimeLeft(job: Slot, direction: Direction) {
  live left = job.starts_at + job.step.length(direction) - server_time.now

  "Started {times.on_day(job.starts_at)} · "
  <time class.danger={@left < 0s}>
    if @left < 0s { "{countdown(@left)} over its estimate" } else { "due in {countdown(@left)}" }
  </time>
}

view WhenToStart(board: Board, step: Step) {
  live start_by = board.checklist.latest_start(step, board.details.reopens_at)

  if server_time.now < board.details.starts_at {
    "It can't start until {times.in_full(board.details.starts_at)}."
  } else if @start_by is some(start_by) and server_time.now <= start_by {
    "Start it by {times.on_day(start_by)} to keep a full retreat possible."
  } else if board.checklist.has_go_ahead {
    "The lead has given the go-ahead."
  } else {
    "It's waiting for the lead's go-ahead."
  }
}

view StartButton(board: Board, direction: Direction, step: Step) {
  live decision = calls.deciding_on(step)
  live start_by = board.checklist.latest_start(step, board.details.reopens_at)
  live fits = @start_by is some(start_by) and server_time.now <= start_by
  live can_start =
    server_time.now >= board.details.starts_at and (@fits or board.checklist.has_go_ahead)

  match direction {
    :forward => {
      <button
        class="primary"
        disabled={not @can_start}
        on.click={await Server.work.start(board.id, @decision.seen)}
      >
        <Icon name={icons.play}/>
        "Start"
      </button>
    }
    :back => {
      <button class="primary" on.click={await Server.work.start_undo(board.id, @decision.seen)}>
        <Icon name={icons.undo_2}/>
        "Start undoing"
      </button>
    }
  }
}

view FinishButton(board: Board, direction: Direction, job: Slot) {
  action finish() {
    skip if running

    // This button takes Start's place, and can't be taken back, so a quick press may be a slip.
    is_sudden = server_time.now - job.starts_at < job.step.length(direction) / 10
    if is_sudden and not await dialog.confirm("Finished already?", accept: "Yes, it's finished") {
      return
    }

    match direction {
      :forward => await Server.work.finish(board.id, job.step.id)
      :back => await Server.work.finish_undo(board.id, job.step.id)
    }
  }

  <button class="primary" on.click={finish()}>
    <Icon name={icons.check}/>
    if direction is :forward { "Finish" } else { "Finish undoing" }
  </button>
}
