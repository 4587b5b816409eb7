// The people and the changeover that the scenes share.
import calls { Edit, ExportCall, Seen }
import test_tabs { BrowserTab, css }
import server/scenarios { TestClient, wait }
import ../share/checklist { Work }
import ../share/details { Details }
import ../share/examples { five_steps, four_steps, merger, only }
import ../share/steps { Step, StepDetails, Waits }
import ./board { Board }
import ./changeovers
import ./people { invited }
import ./team
import ./work
import ./plan
import ./log { Line }
import ./decisions { Question }

// Lena leads. Ann is from North, and Bo is from South.
pub data Crew {
  id: Text,
  lena: TestClient,
  ann: TestClient,
  bo: TestClient,
  lena_id: Text,
  ann_id: Text,
  bo_id: Text,
}

pub fn gathered(details: Details = merger()) -> Crew {
  ((lena, lena_id), (ann, ann_id), (bo, bo_id)) =
    (invited("Lena", :lead), invited("Ann"), invited("Bo"))
  id = lena.send(Server.changeovers.create(details))
  lena.send(Server.team.place(id, ann_id, :first))
  lena.send(Server.team.place(id, bo_id, :second))
  Crew { id, lena, ann, bo, lena_id, ann_id, bo_id }
}

// The same, once Lena has added these steps.
pub fn planned_as(plan: [Step], details: Details = merger()) -> Crew {
  crew = gathered(details)
  for step in plan { crew.lena.send(crew.add(step)) }

  crew
}

// These two have the plans of four and of five steps that share/examples.tests describes.
pub fn planned(details: Details = merger()) -> Crew { planned_as(four_steps(), details) }
pub fn side_by_side() -> Crew { planned_as(five_steps()) }

// The plan of five steps at 9:35, with Mail and Files running. `first` is the one that started at
// 9:30, and the other has just started.
pub fn both_running(first: Str) -> Crew {
  crew = side_by_side()
  crew.ann.send(crew.start("Freeze"))
  wait(30m, jumps: 1)
  crew.ann.send(crew.finish("Freeze"))
  var starts = [(copy crew.ann, crew.start("Mail")), (copy crew.bo, crew.start("Files"))]
  if first == "Files" { starts.reverse() }
  for i, (owner, call) in starts {
    if i > 0 { wait(5m, jumps: 1) }
    owner.send(call)
  }

  crew
}

// It's 10:10. Files started before Mail, and Shares has just followed it.
pub fn running_shares() -> Crew {
  crew = both_running("Files")
  wait(35m, jumps: 1)
  crew.bo.send(crew.finish("Files"))
  crew.bo.send(crew.start("Shares"))
  crew
}

// As in share/examples.tests, the step's owner is "ann", "bo" or "lena", and it chooses by title.
pub fn Crew.add(self, step: Step) -> ExportCall<()> {
  var details = copy step.details
  details.owner_id = match step.details.owner_id {
    "ann" => @ann_id
    "bo" => @bo_id
    "lena" => @lena_id
    else => step.details.owner_id
  }

  if step.details.waits_for is :chosen(titles) { details.waits_for = @choosing(titles) }
  Server.plan.add(@id, details)
}

pub fn Crew.choosing(self, titles: [Text]) -> Waits { only(titles.map(title => @step(title).id)) }

// As in `crew.change("Mail", it => it.undo_minutes = 90)`.
pub fn Crew.change(self, title: Str, make_edit: fn(edit StepDetails)) -> ExportCall<StepDetails> {
  @change_seen(@step(title), make_edit)
}

// The same, from a screen that shows the step as `seen`.
pub fn Crew.change_seen(
  self,
  seen: Step,
  make_edit: fn(edit StepDetails),
) -> ExportCall<StepDetails> {
  var details = copy seen.details
  make_edit(edit details)
  Server.plan.update(@id, seen.id, Edit.of(seen.details, details))
}

pub fn Crew.remove(self, title: Str) -> ExportCall<()> {
  Server.plan.remove(@id, Seen.of(@step(title)))
}

pub fn Crew.move(self, title: Str, before: Str) -> ExportCall<()> {
  Server.plan.move(@id, @step(title).id, @step(before).id)
}

// Changes the name, the departments or the times.
pub fn Crew.change_details(self, make_edit: fn(edit Details)) -> ExportCall<Details> {
  seen = @board().details
  var details = copy seen
  make_edit(edit details)
  Server.changeovers.update(@id, Edit.of(seen, details))
}

pub fn Crew.undo_titles(self) -> List<Text> {
  @board().checklist.undo_list().map(step => Text(step.details.title))
}

pub fn Crew.titles(self) -> List<Text> {
  @board().checklist.steps.map(step => Text(step.details.title))
}

pub fn Crew.step(self, title: Str) -> Step {
  copy (@board().checklist.steps.first_where(step => step.details.title == title) else never)
}

pub fn Crew.record(self, title: Str) -> Work {
  step_id = @step(title).id
  copy (@board().checklist.work.first_where(it => it.step_id == step_id) else never)
}

pub fn Crew.lines(self) -> List<Line> { @lena.send(Server.log.page(@id, none)).lines }

pub fn Crew.last_line(self) -> Text { @lines()[0].text }

pub fn Crew.board(self) -> Board { @lena.send(Server.board.get(@id)) }

// These make the calls that a screen would, if it were drawn now.
pub fn Crew.start(self, title: Str) -> ExportCall<()> {
  Server.work.start(@id, Seen.of(@step(title)))
}

pub fn Crew.finish(self, title: Str) -> ExportCall<()> { Server.work.finish(@id, @step(title).id) }

pub fn Crew.take_back(self, title: Str) -> ExportCall<()> {
  Server.work.take_back_finish(@id, Seen.of(@record(title)))
}

pub fn Crew.start_undo(self, title: Str) -> ExportCall<()> {
  Server.work.start_undo(@id, Seen.of(@step(title)))
}

pub fn Crew.finish_undo(self, title: Str) -> ExportCall<()> {
  Server.work.finish_undo(@id, @step(title).id)
}

pub fn Crew.go_ahead(self, title: Str) -> ExportCall<()> {
  Server.decisions.give_go_ahead(@id, Seen.of(Question {
    step: @step(title),
    revision: @board().revision,
  }))
}

pub fn Crew.retreat(self) -> ExportCall<()> { Server.decisions.call_retreat(@id) }

pub fn Crew.complete(self) -> ExportCall<()> { Server.decisions.declare_complete(@id) }

// Starts and finishes these steps, in no time at all.
pub fn Crew.get_through(self, titles: [Str]) {
  for title in titles {
    @lena.send(@start(title))
    @lena.send(@finish(title))
  }
}

// Sends a call, and returns the words that it's refused with.
pub fn refusal<T: Owned>(person: TestClient, call: ExportCall<T>) -> Text {
  _ = person.send(call) catch error { return error.message }
  "(it was accepted)"
}

pub fn Crew.open(self, person: TestClient, tab: Str) -> BrowserTab {
  person.open_tab("/changeovers/{@id}?tab={tab}")
}

// The text of each element that matches. A time has a narrow space, which this makes a plain one.
pub fn words(tab: BrowserTab, selector: Str) -> List<Text> {
  tab.texts(css(selector)).map(text => text.replace("\u{202f}", " "))
}

pub fn turning_point(board: BrowserTab) -> Text { words(board, ".turning-point .figure")[0] }

// As in "The work ends Mon 11:45 AM".
pub fn end_of_work(board: BrowserTab) -> Text {
  words(board, ".carrying-on p").last()?.cut(',').0 else ""
}
