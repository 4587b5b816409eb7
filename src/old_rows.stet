// A changeover as it was saved while steps ran one at a time. Keep these until no backup has one.
import server/store
import ../share/checklist { Checklist, Outcome, Span, Work, has_own_ids }
import ../share/details { Details, Side }
import ../share/steps { Step }

// No two steps had one id, since each was given a new one as it was added.
pub data ChangeoverV1 {
  details: Details,
  lead_id: Text,
  team: Map<Text, Side>,
  checklist: ChecklistV1 = ChecklistV1 {},
  revision: Int = 0,
}
  where team.has(lead_id)
    and checklist.steps.all(step => team.has(step.details.owner_id))
    and has_own_ids(checklist.steps)

pub ChangeoverV1 is store.Row

// `work[i]` was the record of `steps[i]`.
pub data ChecklistV1 {
  steps: List<Step> = [],
  work: List<Span> = [],
  undoing: List<Span> = [],
  outcome: Outcome = :undecided,
  has_go_ahead: Bool = false,
} where undoing.size <= work.size <= steps.size

pub fn upgraded(take old: ChecklistV1) -> Checklist {
  require has_own_ids(old.steps)

  work = List.filled_by(old.work.size, i => Work {
    step_id: old.steps[i].id,
    started_at: old.work[i].started_at,
    finished_at: old.work[i].finished_at,
  })

  Checklist {
    steps: old.steps,
    work,
    undoing: old.undoing,
    outcome: old.outcome,
    has_go_ahead: old.has_go_ahead,
  }
}
