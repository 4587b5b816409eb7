// Makes generated calls to the real server, and compares it with a model that's written from
// NOTES.md. The store's rules would all hold if every call were refused, so this checks as well
// that each fair call is accepted, and does what was asked.
import calls { Edit, Seen }
import server/scenarios { kill, start, wait }
import ../share/details { Details }
import ../share/examples { monday }
import ../share/steps { StepDetails }
import ./decisions { Question }
import ./main { play }
import ./scenes { Crew, planned }

type Person = lena | ann | bo
type Pick = Int where 0 <= it <= 5   // A step, counting round again if there are fewer.
type Tens = Int where 1 <= it <= 12  // Tens of minutes.

type Action =
  | start(Pick)
  | finish(Pick)
  | start_undo(Pick)
  | finish_undo(Pick)
  | add
  | remove(Pick)
  | move_last(Pick)
  | lengthen_undo(Pick, Tens)
  | put_off_reopening(Tens)
  | bring_start_forward
  | give_go_ahead(Pick)
  | withdraw_go_ahead
  | retreat
  | complete

// ## The model

type Stage = waiting | doing | done | undoing | undone
type Job { title: Text, owner: Person, to_do: Int, to_undo: Int, stage: Stage = :waiting }
type Decision = undecided | retreat | complete

// Times are minutes after 9:00.
type Model {
  jobs: List<Job> = [
    Job { title: "Freeze", owner: :ann, to_do: 30, to_undo: 10 },
    Job { title: "Copy", owner: :bo, to_do: 60, to_undo: 40 },
    Job { title: "Switch", owner: :ann, to_do: 75, to_undo: 50 },
    Job { title: "Check", owner: :bo, to_do: 20, to_undo: 5 },
  ],
  minute: Int = 0,
  busy_until: Int = 0,
  reopening: Int = 240,
  has_go_ahead: Bool = false,
  decision: Decision = :undecided,
}

fn Model.started(self) -> Int { @jobs.count(job => job.stage is not :waiting) }

// A scene's clock is always a moment past the minute, so a tie doesn't fit.
fn Model.next_would_cross(self) -> Bool {
  way_back = @jobs[..@started() + 1].sum(job => job.to_undo)
  max(@minute, @busy_until) + @jobs[@started()].to_do + way_back >= @reopening
}

fn Model.accepts(self, person: Person, action: Action) -> Bool {
  (i, is_lead, is_open) = (position(action, @jobs.size), person is :lena, @decision is :undecided)
  stage = @jobs[i].stage
  may_record = is_lead or @jobs[i].owner == person
  may_plan = is_lead or @started() == 0
  is_over = @decision is :complete or (@decision is :retreat and are_clear(@jobs))
  match action {
    :start(_) => may_record
      and is_open
      and stage is :waiting
      and are_done(@jobs[..i])
      and (@has_go_ahead or not @next_would_cross())
    :finish(_) => may_record and is_open and stage is :doing
    :start_undo(_) =>
      may_record and @decision is :retreat and stage is :doing | :done and are_clear(@jobs[i + 1..])
    :finish_undo(_) => may_record and stage is :undoing
    :add => may_plan and is_open
    :remove(_) | :move_last(_) => may_plan and is_open and stage is :waiting
    :lengthen_undo(_, _) => may_plan and not is_over
    :put_off_reopening(tens) => is_lead and not is_over and @reopening + 10 * tens > @minute
    :bring_start_forward => is_lead and not is_over and @started() == 0
    :give_go_ahead(_) =>
      is_lead and is_open and i == @started() and not @has_go_ahead and @next_would_cross()
    :withdraw_go_ahead | :retreat => is_lead and is_open
    :complete => is_lead and is_open and are_done(@jobs)
  }
}

fn are_done(jobs: [Job]) -> Bool { jobs.all(job => job.stage is :done) }
fn are_clear(jobs: [Job]) -> Bool { jobs.all(job => job.stage is :waiting | :undone) }

fn Model.apply(edit self, action: Action) {
  i = position(action, @jobs.size)
  if @ends_go_ahead(action) { @has_go_ahead = false }
  match action {
    :start(_) => (@jobs[i].stage, @busy_until) = (Stage.doing, @minute + @jobs[i].to_do)
    :finish(_) => (@jobs[i].stage, @busy_until) = (Stage.done, @minute)
    :start_undo(_) => @jobs[i].stage = :undoing
    :finish_undo(_) => @jobs[i].stage = :undone
    :add => @jobs.push(Job { title: "Step {@jobs.size}", owner: :bo, to_do: 5, to_undo: 0 })
    :remove(_) => _ = @jobs.remove(i)
    :move_last(_) => @jobs.push(@jobs.remove(i))
    :lengthen_undo(_, tens) => @jobs[i].to_undo += 10 * tens
    :put_off_reopening(tens) => @reopening += 10 * tens
    :give_go_ahead(_) => @has_go_ahead = true
    :bring_start_forward | :withdraw_go_ahead => {}
    :retreat => @decision = :retreat
    :complete => @decision = :complete
  }
}

fn Model.ends_go_ahead(self, action: Action) -> Bool {
  match action {
    :withdraw_go_ahead | :add | :remove(_) | :lengthen_undo(_, _) => true
    :put_off_reopening(_) | :bring_start_forward => true
    :move_last(_) => position(action, @jobs.size) < @jobs.size - 1
    :start(_) => not @next_would_cross()
    :finish(_) | :start_undo(_) | :finish_undo(_) | :give_go_ahead(_) | :retreat | :complete =>
      false
  }
}

fn position(action: Action, step_count: Int) -> Int {
  match action {
    :start(pick)
      | :finish(pick)
      | :start_undo(pick)
      | :finish_undo(pick)
      | :remove(pick)
      | :move_last(pick)
      | :lengthen_undo(pick, _)
      | :give_go_ahead(pick) => pick % step_count
    else => 0
  }
}

// What would move the work on, if anything would.
fn Model.whats_due(self) -> Action? {
  var choices: List<Action> = [:complete]
  for pick in 0..=5 {
    choices.extend([
      :start(pick),
      :finish(pick),
      :start_undo(pick),
      :finish_undo(pick),
      :give_go_ahead(pick),
    ])
  }

  choices.first_where(action => @accepts(:lena, action))
}

// ## The server

// Returns the reply's status.
fn send(crew: Crew, person: Person, action: Action) -> Int {
  (id, shown, client) = (crew.id, crew.board(), [crew.lena, crew.ann, crew.bo][Int(person)])
  step = shown.checklist.steps[position(action, shown.checklist.steps.size)]
  reply = match action {
    :start(_) => client.post_call(Server.work.start(id, Seen.of(step)))
    :finish(_) => client.post_call(Server.work.finish(id, step.id))
    :start_undo(_) => client.post_call(Server.work.start_undo(id, Seen.of(step)))
    :finish_undo(_) => client.post_call(Server.work.finish_undo(id, step.id))
    :add => {
      title = "Step {shown.checklist.steps.size}"
      added = StepDetails { title, owner_id: crew.bo_id, do_minutes: 5, undo_minutes: 0 }
      client.post_call(Server.plan.add(id, added))
    }
    :remove(_) => client.post_call(Server.plan.remove(id, Seen.of(step)))
    :move_last(_) => client.post_call(Server.plan.move(id, step.id, none))
    :lengthen_undo(_, tens) => {
      longer = StepDetails { ..step.details, undo_minutes: step.details.undo_minutes + 10 * tens }
      client.post_call(Server.plan.update(id, step.id, Edit.of(step.details, longer)))
    }
    :put_off_reopening(tens) => {
      later = Details { ..shown.details, reopens_at: shown.details.reopens_at + 10m * tens }
      client.post_call(Server.changeovers.update(id, Edit.of(shown.details, later)))
    }
    :bring_start_forward => {
      sooner = Details { ..shown.details, starts_at: shown.details.starts_at - 1m }
      client.post_call(Server.changeovers.update(id, Edit.of(shown.details, sooner)))
    }
    :give_go_ahead(_) => {
      asked = Question { step, revision: shown.revision }
      client.post_call(Server.decisions.give_go_ahead(id, Seen.of(asked)))
    }
    :withdraw_go_ahead => client.post_call(Server.decisions.withdraw_go_ahead(id))
    :retreat => client.post_call(Server.decisions.call_retreat(id))
    :complete => client.post_call(Server.decisions.declare_complete(id))
  }

  reply.status()
}

fn try_on_both(crew: Crew, edit model: Model, person: Person, action: Action) {
  // Every call here names a step, so one is always kept.
  if action is :remove(_) and model.jobs.size == 1 { return }

  status = send(crew, person, action)
  if model.accepts(person, action) {
    expect status == 200
    model.apply(action)
  } else {
    expect status is 400 | 403  // It would be 500 if only a store's rule had stopped it.
  }

  checklist = crew.board().checklist
  expect checklist.steps.map(step => Text(step.details.title)) == model.jobs.map(job => job.title)
  expect checklist.work.size == model.started() and checklist.has_go_ahead == model.has_go_ahead
  expect has_go_ahead_by_log(crew) == model.has_go_ahead
  [summary] = crew.bo.send(Server.changeovers.list()).changeovers else never
  way_back = model.jobs[..model.started()].sum(job => job.to_undo)
  expect summary.turning_point == monday(9, model.reopening - way_back)
  last_stage = if model.decision is :retreat { Stage.undone } else { Stage.done }
  expect summary.finished == model.jobs.count(job => job.stage == last_stage)
}

// What someone who had only read the log would believe.
fn has_go_ahead_by_log(crew: Crew) -> Bool {
  crew.lines().first_where(line => line.text.contains("go-ahead"))?.text.starts_with("Gave") == true
}

// Calls at random seldom get far, so the lead may first move the work on.
type Turn { moves_on: Bool, pause: Tens?, person: Person, action: Action }

test "the server accepts just what the model does, and a restart loses nothing" (turns: [Turn; 24])
    with scenarios {
  set_time_limit(5m)
  play(() => {
    crew = planned()
    var model = Model {}
    for count, turn in turns {
      if turn.moves_on and model.whats_due() is some(due) {
        try_on_both(crew, edit model, :lena, due)
      }

      if turn.pause is some(tens) {
        wait(10m * tens, jumps: 1)
        model.minute += 10 * tens
      }

      if count == turns.size / 2 {
        kill()
        start([])
      }

      try_on_both(crew, edit model, turn.person, turn.action)
    }
  })
}

// Few of the runs above get as far as a go-ahead, so these begin with one.
test "the server agrees with the model once the go-ahead has been given" with scenarios {
  action: Action = each(
    :start(0),
    :add,
    :remove(0),
    :move_last(0),
    :move_last(3),
    :lengthen_undo(0, 1),
    :put_off_reopening(1),
    :bring_start_forward,
    :give_go_ahead(0),
    :withdraw_go_ahead,
    :retreat,
  )

  play(() => {
    crew = planned()
    var model = Model { minute: 210 }
    wait(210m, jumps: 1)
    try_on_both(crew, edit model, :lena, :give_go_ahead(0))
    expect model.has_go_ahead
    for person in [Person.bo, Person.lena] { try_on_both(crew, edit model, person, action) }
  })
}
