// A changeover's steps, and how far the team has got with them. The top of forecast.stet tells a
// `Work` from a `Span`, and a step's turn from its position.
import ./steps { Direction, Step, total_length }

// When a step was recorded as started and as finished. `taken_back` counts the finishes that were
// taken back. It tells one finish from the next, which their times can't if the clock is set back.
pub data Work {
  step_id: Text,
  started_at: Moment,
  finished_at: Moment? = none,
  taken_back: Int = 0,
}

// Whether it's soon enough to take back the finish, which a clock that's set back may put ahead.
pub fn Work.is_soon_enough_to_take_back(self, now: Moment) -> Bool {
  @finished_at is some(at) and (now - at).abs() <= 10m
}

// When a job was recorded as started and as finished, with no word of which job.
pub data Span { started_at: Moment, finished_at: Moment? = none }

// What the lead has decided, and when.
pub type Outcome = undecided | retreat(Moment) | complete(Moment)

// `work` is in the order in which the steps started. `undoing[i]` is the record of
// `undo_list()[i]`, so there's no way to write down that a step was undone out of turn.
pub data Checklist {
  steps: List<Step> = [],
  work: List<Work> = [],
  undoing: List<Span> = [],
  outcome: Outcome = :undecided,
  has_go_ahead: Bool = false,  // The lead has agreed to go past the turning point.
  // By step id, who owned a step when the retreat was called, if it has been given away since.
  former_owners: Map<Text, Text> = Map(),
}
  where undoing.size <= work.size <= steps.size
    and has_own_ids(steps)
    and is_work_on(steps, work)
    and (outcome is :retreat(_) or former_owners.is_empty())

// The store's proofs go by a function's claims before they look inside it, so the small claims on
// these two keep them from getting lost in there.
pub fn has_own_ids(steps: [Step]) -> Bool {
  claim if steps.is_empty() { result }

  every i in 0..steps.size {
    every j in 0..i { steps[i].id != steps[j].id }
  }
}

// Each record is of one of these steps, and no step has two.
fn is_work_on(steps: [Step], work: [Work]) -> Bool {
  claim if work.is_empty() { result }

  every i in 0..work.size {
    steps.any(step => step.id == work[i].step_id)
      and every j in 0..i { work[i].step_id != work[j].step_id }
  }
}

pub fn Checklist.position_of(self, step_id: Str) -> Size? {
  @steps.find_where(step => step.id == step_id)
}

pub fn Checklist.has_started(self, step_id: Str) -> Bool { @work.any(it => it.step_id == step_id) }

pub fn Checklist.has_finished(self, step_id: Str) -> Bool {
  @work.any(it => it.step_id == step_id and it.finished_at is not none)
}

// The first step that this one waits for, and that hasn't finished.
pub fn Checklist.first_awaited(self, position: Size) -> Step? {
  require position < @steps.size
  claim (result is none and not @has_started(@steps[position].id)) == @is_ready(position)

  @steps[..position].first_where(
    above => @steps[position].waits_for(above) and not @has_finished(above.id)
  )
}

// The first step that waits for this one and has started. Its start rests on this one's finish.
pub fn Checklist.first_follower(self, position: Size) -> Step? {
  require position < @steps.size

  @steps[position + 1..].first_where(
    below => below.waits_for(@steps[position]) and @has_started(below.id)
  )
}

pub spec fn Checklist.is_ready(self, position: Int) -> Bool {
  0 <= position < @steps.size and not @has_started(@steps[position].id) and every i in 0..position {
    if @steps[position].waits_for(@steps[i]) { @has_finished(@steps[i].id) }
  }
}

// No plan can leave a step waiting for ever: until all have finished, one is running or ready.
pub proof fn work_can_always_go_on(checklist: Checklist) {
  claim if checklist.steps.find_where(it => not checklist.has_finished(it.id)) is some(first) {
    checklist.has_started(checklist.steps[first].id) or checklist.is_ready(first)
  }
}

// Where in the list the step is that `work[turn]` records.
pub fn Checklist.position_started(self, turn: Size) -> Size {
  require turn < @work.size
  claim result < @steps.size and @steps[result].id == @work[turn].step_id

  @steps.find_where(step => step.id == @work[turn].step_id) else never
}

// The steps that have started, in the order in which they did.
pub fn Checklist.started_steps(self) -> List<Step> {
  claim result.size == @work.size
  claim every turn in 0..result.size { result[turn] == @steps[@position_started(turn)] }

  List.filled_by(@work.size, turn => copy @steps[@position_started(turn)])
}

pub fn Checklist.undo_list(self) -> List<Step> {
  // It holds exactly the started steps, in reverse of the order in which they started.
  claim result.size == @work.size
  claim every i in 0..result.size {
    result[i].id == @work[@work.size - 1 - i].step_id and @steps.has(result[i])
  }

  claim every step in @steps { result.has(step) == @has_started(step.id) }

  var jobs = @started_steps()
  jobs.reverse()
  jobs
}

// The last time to turn back. A retreat that's called any later won't end by the reopening.
pub fn Checklist.turning_point(self, reopens_at: Moment) -> Moment {
  claim result == reopens_at - 1m * @started_steps().sum(step => Int(step.details.undo_minutes))

  reopens_at - total_length(@started_steps(), :back)
}

// When the last of the running steps is due to end. It's none if none is running.
pub fn Checklist.busy_until(self) -> Moment? {
  claim every turn in 0..@work.size {
    if @work[turn].finished_at is none { result is some(at) and @due_at(turn) <= at }
  }

  claim if result is some(at) {
    any turn in 0..@work.size { @work[turn].finished_at is none and @due_at(turn) == at }
  }

  var latest: Moment? = none
  for turn, record in @work {
    invariant every t in 0..turn {
      if @work[t].finished_at is none { latest is some(at) and @due_at(t) <= at }
    }

    invariant if latest is some(at) {
      any t in 0..turn { @work[t].finished_at is none and @due_at(t) == at }
    }

    if record.finished_at is none { latest = max(latest else @due_at(turn), @due_at(turn)) }
  }

  latest
}

pub fn Checklist.due_at(self, turn: Size) -> Moment {
  require turn < @work.size
  claim result == @work[turn].started_at + 1m * @steps[@position_started(turn)].details.do_minutes

  @work[turn].started_at + @steps[@position_started(turn)].length(:forward)
}

// Whether a Start needs the go-ahead, by the latest end of that step and all running ones, and the
// undo minutes of that step and all started ones.
pub spec fn Checklist.needs_go_ahead(self, step: Step, at: Moment, reopens_at: Moment) -> Bool {
  latest_end = max(at + step.length(:forward), @busy_until() else at)
  latest_end + (total_length(@started_steps(), :back) + step.length(:back)) > reopens_at
}

// A step that hasn't started needs a go-ahead if it starts any later. This is none if it needs one
// whenever it starts, since a running step wouldn't leave time to undo them both.
pub fn Checklist.latest_start(self, step: Step, reopens_at: Moment) -> Moment? {
  spec minutes =
    step.details.undo_minutes + @started_steps().sum(it => Int(it.details.undo_minutes))
  claim (result is none) == (@busy_until() is some(at) and at > reopens_at - 1m * minutes)
  claim result is none or result == reopens_at - 1m * (minutes + step.details.do_minutes)

  turning_point = @turning_point(reopens_at) - step.length(:back)
  if @busy_until() is some(at) and at > turning_point { return none }
  turning_point - step.length(:forward)
}

// A Start needs the go-ahead just when it's after the step's "Start it by" time, or there's none.
pub proof fn held_after_its_latest_start(
  checklist: Checklist,
  step: Step,
  at: Moment,
  reopens_at: Moment,
) {
  require at >= Moment.epoch() and reopens_at.seconds() < 1 << 38
  claim checklist.needs_go_ahead(step, at, reopens_at)
    == not (checklist.latest_start(step, reopens_at) is some(start_by) and at <= start_by)
}

pub fn is_running(spans: [Span]) -> Bool { spans.last() is some(span) and span.finished_at is none }

pub fn Checklist.finished_count(self, direction: Direction) -> Int {
  match direction {
    :forward => @work.count(it => it.finished_at is not none)
    :back => if is_running(@undoing) { @undoing.size - 1 } else { @undoing.size }
  }
}

pub fn Checklist.is_all_done(self) -> Bool {
  not @steps.is_empty() and @steps.all(step => @has_finished(step.id))
}

// The steps that were running when the retreat was called, and aren't being undone yet.
pub fn Checklist.steps_to_stop(self) -> List<Step> {
  claim every step in @steps {
    result.has(step)
      == (@outcome is :retreat(_)
        and not @has_finished(step.id)
        and @undo_list()[@undoing.size..].has(step))
  }

  if @outcome is not :retreat(_) { return [] }
  @undo_list()[@undoing.size..].filter(step => not @has_finished(step.id))
}

// Who has to stop one of `steps_to_stop`. That's whoever owned it when the retreat was called, even
// if its undo job is now someone else's.
pub fn Checklist.told_to_stop(self, step: Step) -> Text {
  @former_owners.get(step.id) else step.details.owner_id
}

pub type Phase = planning | under_way | retreating | rolled_back | complete

pub fn Checklist.phase(self) -> Phase {
  // The board says "Everything was undone" just when the first step's undo job has finished.
  claim (result is :rolled_back)
    == (@outcome is :retreat(_)
      and (@work.is_empty() or @undoing.get(@work.size - 1)?.finished_at is not none))

  match @outcome {
    :undecided => if @work.is_empty() { :planning } else { :under_way }
    :retreat(_) => if @finished_count(:back) < @work.size { :retreating } else { :rolled_back }
    :complete(_) => :complete
  }
}

pub fn Phase.is_over(self) -> Bool { self is :rolled_back | :complete }
