// One step of a changeover, as the team has planned it.

pub type Title = Text
  where not it.is_blank() and it.char_count() <= 120, "Name the step, in up to 120 characters."

pub type Instructions = Text where it.char_count() <= 4_000, "Keep this to 4,000 characters."

// A week is far longer than any weekend, so the upper limits only catch slips of the finger.
pub type DoMinutes = Int where 1 <= it <= 10_080, "Enter from 1 to 10,080 minutes."
pub type UndoMinutes = Int where 0 <= it <= 10_080, "Enter from 0 to 10,080 minutes."

// They're sorted, with no repeats, so that two equal choices are one value.
pub type StepIds = List<Text>
  where not it.is_empty() and is_ascending(it), "Choose at least one step."

fn is_ascending(ids: [Text]) -> Bool {
  every i in 1..ids.size { ids[i - 1] < ids[i] }
}

// Which of the steps above it have to finish before a step can start.
pub type Waits = all_above | no_step | chosen(StepIds)

pub fn Waits.chosen_ids(self) -> [Text] {
  if self is :chosen(ids) { ids } else { [] }
}

pub data StepDetails {
  title: Title,
  owner_id: Text,
  do_minutes: DoMinutes,
  undo_minutes: UndoMinutes,
  how_to_do: Instructions = "",
  how_to_undo: Instructions = "",
  waits_for: Waits = :all_above,
}

pub data Step { key id: Text, details: StepDetails }

// This is only ever asked about a step that's higher in the list, so no plan has a circle of waits.
pub fn Step.waits_for(self, above: Step) -> Bool {
  // The rules, the mutations and the forecast all call this, so they'd share a mistake in it.
  claim result
    == (@details.waits_for is :all_above or @details.waits_for.chosen_ids().has(above.id))

  match @details.waits_for {
    :all_above => true
    :no_step => false
    :chosen(ids) => ids.has(above.id)
  }
}

// As in "“Freeze” and “Mail”". More than a few are given by their numbers, which are shorter.
pub fn Waits.in_words(self, plan: [Step]) -> Text {
  ids = match self {
    :all_above => return "every step above"
    :no_step => return "no other step"
    :chosen(chosen) => Set.of(chosen)
  }

  var names = List<Text>()
  for position, step in plan {
    if not ids.has(step.id) { continue }
    names.push(if ids.size > 3 { "{position + 1}" } else { "“{step.details.title}”" })
  }

  last = names.pop() else return "no other step"
  listed = if names.is_empty() { last } else { "{names.join(", ")} and {last}" }
  if ids.size > 3 { "steps {listed}" } else { listed }
}

// Whether a step is being done or undone.
pub type Direction = forward | back

pub fn Step.minutes(self, direction: Direction) -> Int {
  claim result == if direction is :back { @details.undo_minutes } else { @details.do_minutes }

  match direction {
    :forward => @details.do_minutes
    :back => @details.undo_minutes
  }
}

pub fn Step.length(self, direction: Direction) -> Duration {
  // The rules and the mutations both call this, so they'd share a mistake in it.
  claim result.micros() == 60_000_000 * @minutes(direction)

  1m * @minutes(direction)
}

// How long these steps take, one after another.
pub fn total_length(steps: [Step], direction: Direction) -> Duration {
  // Many claims rest on this. A Duration is clamped at 2^60 microseconds, or 36,000 years.
  claim result.micros() == min(60_000_000 * steps.sum(step => step.minutes(direction)), 1 << 60)

  1m * steps.sum(step => step.minutes(direction))
}
