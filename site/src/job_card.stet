// The steps that are running or ready, or the undo job whose turn it is, each with its button.
import calls
import icons { Icon }
import widgets/dialog
import ../../share/durations { countdown }
import ../../share/forecast { Slot, Status }
import ../../share/steps { Direction, Step }
import ../../src/board { Board }
import ../../src/work
import ./lookups
import ./server_time
import ./step_parts { Instructions, Owner }
import ./times

table heading(direction: Direction, status: Status) -> Str {
  :forward | :running => "Running now"
  :forward | _        => "Up next"
  :back    | :running => "Being undone"
  :back    | _        => "Undo next"
}

// `slots` is in the order of the plan, or of the undo list.
pub view JobCard(board: Board, direction: Direction, slots: [Slot]) {
  // The order doesn't depend on what's running, so that Start doesn't move another button under the
  // pointer.
  live shown = at_hand(slots, direction).sorted_by(i => not is_mine(board, slots[i].step))
  live mine_to_come = List.filled_by(slots.size, i => i).filter(i => {
    slots[i].status is :waiting and is_mine(board, slots[i].step) and not @shown.has(i)
  })

  if @shown.is_empty() { return }
  <section class="card job">
    for step in board.checklist.steps_to_stop().sorted_by(it => not is_mine_to_stop(board, it)) {
      <StopNotice board={board} step={step}/>
    }
    for i in @shown key slots[i].step.id {
      <Job board={board} direction={direction} job={slots[i]} place="{i + 1} of {slots.size}"/>
    }
    if @mine_to_come.min_by(i => slots[i].starts_at) is some(next) {
      <p class="my-next">
        "After {if @shown.size > 1 { "these" } else { "this" }}, your next job is "
        if direction is :back { "undoing " }
        <b>{slots[next].step.details.title}</b>
        ", at about {times.on_day(slots[next].starts_at)}."
      </p>
    }
  </section>
}

// The places in `slots` of the jobs that can be started or finished.
fn at_hand(slots: [Slot], direction: Direction) -> List<Int> {
  unfinished = List.filled_by(slots.size, i => i).filter(i => slots[i].status is not :finished)
  match direction {
    :forward => unfinished.filter(i => slots[i].status is :running or forecast.is_ready(slots, i))
    :back => unfinished.first_items(1)
  }
}

fn is_mine(board: Board, step: Step) -> Bool { step.details.owner_id == board.my_id }

fn is_mine_to_stop(board: Board, step: Step) -> Bool {
  board.checklist.told_to_stop(step) == board.my_id
}

view StopNotice(board: Board, step: Step) {
  live told_id = board.checklist.told_to_stop(step)
  live name = lookups.teammate(board, @told_id)?.name else "Whoever was running it"

  <p class="alert warning" role={if is_mine_to_stop(board, step) { "alert" }}>
    <span>
      "“{step.details.title}” was running when the retreat was called. "
      if is_mine_to_stop(board, step) {
        <b>"Stop it now."</b>
      } else {
        "{@name} has to stop it now."
      }
    </span>
  </p>
}

// Whether a ready step can start. The words under it and its button both go by this.
type Clearance = too_early | fits(start_by: Moment) | has_go_ahead | held

fn clearance_at(now: Moment, board: Board, latest_start: Moment?) -> Clearance {
  if now < board.details.starts_at { return :too_early }
  if latest_start is some(start_by) and now <= start_by { return :fits(start_by) }
  if board.checklist.has_go_ahead { :has_go_ahead } else { :held }
}

view Job(board: Board, direction: Direction, job: Slot, place: Str) {
  // A slot moves with the clock and its step doesn't, so `latest_start` isn't redone at each tick.
  live step = job.step
  live latest_start = board.checklist.latest_start(@step, board.details.reopens_at)
  live clearance = clearance_at(server_time.now, board, @latest_start)
  live can_start = direction is :back or @clearance is :fits(_) | :has_go_ahead

  <article aria-label={@step.details.title}>
    <h2 class="eyebrow">"{heading(direction, job.status)} · {place}"</h2>
    <div class="row">
      <div class="step-name">
        <h3>
          if direction is :back { "Undo: " } {@step.details.title}
        </h3>
        <Owner board={board} step={@step}/>
      </div>
      if board.recordable_ids.has(@step.id) {
        if job.status is :running {
          <FinishButton board={board} direction={direction} job={job}/>
        } else {
          <StartButton board={board} direction={direction} step={@step} can_start={@can_start}/>
        }
      }
    </div>
    <Instructions step={@step} direction={direction}/>
    <p class="timing muted">
      if job.status is :running {
        <TimeLeft job={job} direction={direction}/>
      } else if direction is :forward {
        <WhenToStart clearance={@clearance} starts_at={board.details.starts_at}/>
      }
    </p>
  </article>
}

view TimeLeft(job: Slot, direction: Direction) {
  live left = job.starts_at + job.step.length(direction) - server_time.now

  "Started {times.on_day(job.starts_at)} · "
  <time class.danger={@left < 0s}>
    if @left < 0s { "{countdown(@left)} over its estimate" } else { "due in {countdown(@left)}" }
  </time>
}

view WhenToStart(clearance: Clearance, starts_at: Moment) {
  match clearance {
    :too_early => "It can't start until {times.in_full(starts_at)}."
    :fits(start_by) => "Start it by {times.on_day(start_by)} to keep a full retreat possible."
    :has_go_ahead => "The lead has given the go-ahead."
    :held => "It's waiting for the lead's go-ahead."
  }
}

view StartButton(board: Board, direction: Direction, step: Step, can_start: Bool) {
  live decision = calls.deciding_on(step)

  fn start() {
    verb = if direction is :forward { "Start" } else { "Start undoing" }
    question = "{verb} “{step.details.title}”?"
    detail = "You pressed Finish a moment ago, and a start can't be taken back."
    if @start_may_be_a_slip
        and not await dialog.confirm(question, detail, accept: "Yes, start it") {
      return
    }

    match direction {
      :forward => await Server.work.start(board.id, @decision.seen)
      :back => await Server.work.start_undo(board.id, @decision.seen)
    }
  }

  <button class="primary" disabled={not can_start} on.click={await start()}>
    match direction {
      :forward => { <Icon name={icons.play}/> "Start" }
      :back => { <Icon name={icons.undo_2}/> "Start undoing" }
    }
  </button>
}

// The next job's Start takes the place of Finish, so a press that soon follows one may be a slip. A
// Finish that's unanswered counts too, since the server may have accepted it.
live start_may_be_a_slip = slip_timer.running
  or not Server.work.finish.pending.is_empty()
  or not Server.work.finish_undo.pending.is_empty()

// It does nothing but run for 5 seconds, from the latest Finish that was accepted.
action slip_timer() {
  restart if running

  await sleep(5s)
}

view FinishButton(board: Board, direction: Direction, job: Slot) {
  action finish() {
    skip if running

    // This button takes Start's place, so a quick press may be a slip.
    is_sudden = server_time.now - job.starts_at < job.step.length(direction) / 10
    detail = "“{job.step.details.title}” has taken less than a tenth of its time."
    if is_sudden
        and not await dialog.confirm("Finished already?", detail, accept: "Yes, it's finished") {
      return
    }

    match direction {
      :forward => await Server.work.finish(board.id, job.step.id)
      :back => await Server.work.finish_undo(board.id, job.step.id)
    }

    slip_timer()
  }

  <button class="primary" on.click={finish()}>
    <Icon name={icons.check}/>
    if direction is :forward { "Finish" } else { "Finish undoing" }
  </button>
}
