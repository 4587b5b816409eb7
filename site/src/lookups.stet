// What several views need to find on a board.
import ../../share/forecast { Leg }
import ../../src/board { Board, Teammate }

pub fn teammate(board: Board, id: Str) -> Teammate? { board.team.first_where(it => it.id == id) }

pub fn lead_name(board: Board) -> Text { teammate(board, board.lead_id)?.name else "" }

// The position of the step that's marked as crossing. None is, once the lead has decided.
pub fn crossing_position(board: Board, legs: [Leg]) -> Size? {
  if board.checklist.outcome is not :undecided { return none }
  forecast.crossing(legs, board.details.reopens_at)?.leg.position
}

// As in " and “Mail”". It names the step that ends last, unless that's the leg's own.
pub fn and_last_to_end(board: Board, leg: Leg) -> Text {
  if leg.ends_last == leg.position { return "" }
  " and “{board.checklist.steps[leg.ends_last].details.title}”"
}
