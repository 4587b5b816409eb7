// Keeps room in the server's memory for work that's under way. New changeovers, notes and changes
// to plans are let in here, and are refused long before the store would refuse a retreat.
import calls
import runtime
import server/store
import ../share/steps { Step, StepDetails }
import ./state { database }

// The bytes that have been let in so far. A transaction can't read how much memory is in use, so
// this tells it how much other requests have added since that was read.
pub type Meter { pub readonly total: Int = 0 }

pub Meter is store.Row

pub fn Meter.new() -> Meter { Meter {} }

// The bytes of memory that the server may use and was using, and the meter's total just before.
pub type Reading { limit: Int, used: Int, metered: Int }

pub fn reading() -> Reading {
  metered = database.state().meter.total
  limit = runtime.read(:memory_limit) else Int.max_value()  // A test has no limit.
  used = (runtime.read(:memory_long_lived) else 0) + (runtime.read(:code_memory) else 0)
  Reading { limit, used, metered }
}

// Each change also keeps a line in the log, and its reply in case it's sent again.
const bytes_per_change = 4_000

// Recording a step copies its whole plan, and was measured to need up to this many times its size.
const working_copies = 7

// `largest_plan` is the size of the largest that the site will then have.
pub fn Meter.let_in(edit self, reading: Reading, bytes: Size, largest_plan: Size) {
  spec left = reading.limit - (reading.used + (old @total - reading.metered) + bytes + 4_000)
  claim succeeds == (2 * left >= reading.limit and 4 * (left - 7 * largest_plan) >= reading.limit)
  claim @total == if succeeds { old @total + bytes + 4_000 } else { old @total }

  total = @total + bytes + bytes_per_change
  free = reading.limit - reading.used - (total - reading.metered)

  // The store refuses any change once only a quarter is free.
  kept = max(reading.limit.ceil_div(2), reading.limit.ceil_div(4) + working_copies * largest_plan)
  if free < kept { fail calls.forbidden(nearly_full) }
  @total = total
}

const nearly_full = "This site is nearly full, so that wasn't saved. Whoever runs it has to give it more memory. Work that's under way can carry on."

// About how much memory a step takes.
pub fn step_bytes(details: StepDetails) -> Size {
  texts = details.title.size + details.how_to_do.size + details.how_to_undo.size
  200 + texts + 64 * details.waits_for.chosen_ids().size
}

pub fn plan_bytes(steps: [Step]) -> Size { steps.sum(step => step_bytes(step.details)) }
