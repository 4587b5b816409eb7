// Where the team lists the steps and puts them in order.
import calls
import icons { Icon }
import extra/sortable { Sortable }
import widgets/dialog
import ../../share/durations { against_reopening, in_words }
import ../../share/forecast
import ../../share/steps { Step, total_length }
import ../../src/board { Board }
import ../../src/plan
import ./lookups
import ./server_time
import ./step_forms { NewStepForm, StepEditor }
import ./step_parts { Owner }
import ./times

pub view PlanTab(board: Board) {
  var editing_id: Text? = none
  live all_steps = board.checklist.steps
  live is_undecided = board.checklist.outcome is :undecided
  live may_arrange = @is_undecided and board.allowed.has(:edit_plan)

  // A started step that's below a waiting one is among the rows that move, so that the waiting one
  // can be dragged down past it.
  live first_waiting = @all_steps.find_where(step => not board.checklist.has_started(step.id))
  live fixed_count = if @may_arrange {
    @first_waiting else @all_steps.size
  } else {
    @all_steps.size
  }

  live legs = forecast.carrying_on(board.checklist, board.details, server_time.now)
  live crossing = lookups.crossing_position(board, @legs)

  // A row that's dropped stays where it was put while the move is being saved.
  live movable = with_moves(
    @all_steps[@fixed_count..],
    Server.plan.move.pending.map(call => (call.args.step_id, call.args.before)),
  )

  if @legs.last() is some(last) {
    <Totals board={board} ends_at={last.latest_end}/>
    <div class="plan">
      <ul>
        for step in @all_steps[..@fixed_count] {
          <li class="fixed">
            <PlanRow
              board={board}
              step={step}
              crossing={@crossing}
              on.edit={@editing_id = step.id}
            />
          </li>
        }
      </ul>
      if not @movable.is_empty() {
        <Sortable
          items={@movable}
          id={step => step.id}
          name={step => step.details.title}
          label="Steps, from the first that hasn't started"
          on.move={Server.plan.move(board.id, value.id, value.before)}
        >
          view row(step) {
            <PlanRow
              board={board}
              step={step}
              crossing={@crossing}
              on.edit={@editing_id = step.id}
            />
          }
        </Sortable>
      }
    </div>
  } else {
    <p class="empty">"There are no steps yet. List them in the order that they'll be done."</p>
  }

  if @may_arrange { <NewStepForm board={board}/> }
  if @editing_id is some(id) and board.checklist.position_of(id) is some(position) {
    <StepEditor
      board={board}
      step={@all_steps[position]}
      has_started={board.checklist.has_started(id)}
      on.close={@editing_id = none}
    />
  }
}

// Each move is a step's id, and the id of the step that it goes before.
fn with_moves(saved: [Step], moves: [(Text, Text?)]) -> List<Step> {
  var arranged: List<Step> = saved
  for (id, before) in moves {
    from = arranged.find_where(step => step.id == id) else continue
    moved = arranged.remove(from)
    arranged.insert(arranged.find_where(step => step.id == before) else arranged.size, moved)
  }

  arranged
}

view Totals(board: Board, ends_at: Moment) {
  live all_steps = board.checklist.steps
  live reopens_at = board.details.reopens_at
  live time_to_do = forecast.time_to_do(@all_steps, board.details)

  <dl class="stats">
    <div><dt>"Steps"</dt><dd>"{@all_steps.size}"</dd></div>
    <div><dt>"To do everything"</dt><dd>{in_words(@time_to_do)}</dd></div>
    <div><dt>"To undo everything"</dt><dd>{in_words(total_length(@all_steps, :back))}</dd></div>
    if board.checklist.outcome is :undecided {
      <div>
        <dt>"Expected finish"</dt>
        <dd>{times.on_day(ends_at)}</dd>
        <dd class.danger={ends_at > @reopens_at}>{against_reopening(ends_at, @reopens_at)}</dd>
      </div>
    }
  </dl>
}

// `crossing` is the position of the step that crosses the turning point.
view PlanRow(board: Board, step: Step, crossing: Int?, on.edit) {
  live position = board.checklist.position_of(step.id) else 0
  live has_started = board.checklist.has_started(step.id)
  live may_edit = board.allowed.has(:edit_plan) and not board.checklist.phase().is_over()
  live title = step.details.title
  live decision = calls.deciding_on(step)

  <div class="plan-row">
    <span class="step-number">"{@position + 1}"</span>
    <div class="step-name">
      <p>
        <b>{@title}</b>
        if board.checklist.has_finished(step.id) {
          <span class="badge success">"Finished"</span>
        } else if @has_started and board.checklist.outcome is :undecided {
          <span class="badge primary">"Running"</span>
        } else if @has_started {
          <span class="badge">"Interrupted"</span>
        }
        if @position == crossing {
          <span class="badge warning">"Crosses the turning point"</span>
        }
      </p>
      <p>
        <Owner board={board} step={step}/>
        if @position > 0 or step.details.waits_for is not :all_above {
          <small class="waits">
            "Waits for {step.details.waits_for.in_words(board.checklist.steps)}"
          </small>
        }
      </p>
    </div>
    <p class="minutes">{in_words(step.length(:forward))} <small>" to do"</small></p>
    <p class="minutes">{in_words(step.length(:back))} <small>" to undo"</small></p>
    if @may_edit {
      <div class="row-buttons">
        <button class="ghost icon" aria-label="Edit {@title}" on.click={on.edit()}>
          <Icon name={icons.pencil}/>
        </button>
        if not @has_started and board.checklist.outcome is :undecided {
          <button
            class="ghost icon"
            aria-label="Remove {@title}"
            on.click={
              if await dialog.confirm(
                "Remove “{@title}”?",
                accept: "Remove",
                is_destructive: true,
              ) {
                await Server.plan.remove(board.id, @decision.seen)
              }
            }
          >
            <Icon name={icons.trash_2}/>
          </button>
        }
      </div>
    }
  </div>
}
