// A changeover as it was saved while steps ran one at a time. Keep these until no backup has one.
import server/store
import ../share/checklist { Checklist, Outcome, Span, Work, has_own_ids }
import ../share/details { Details, Side }
import ../share/steps { Step }

// No two steps had one id, since each was given a new one as it was added.
pub data ChangeoverV1 {
  details: Details,
  lead_id: Text,
  team: Map<Text, Side>,
  checklist: ChecklistV1 = ChecklistV1 {},
  revision: Int = 0,
}
  where team.has(lead_id)
    and checklist.steps.all(step => team.has(step.details.owner_id))
    and has_own_ids(checklist.steps)

pub ChangeoverV1 is store.Row

// `work[i]` was the record of `steps[i]`.
pub data ChecklistV1 {
  steps: List<Step> = [],
  work: List<Span> = [],
  undoing: List<Span> = [],
  outcome: Outcome = :undecided,
  has_go_ahead: Bool = false,
} where undoing.size <= work.size <= steps.size

pub fn upgraded(take saved: ChecklistV1) -> Checklist {
  require has_own_ids(saved.steps)

  // The same steps have started, in the same order and at the same times.
  claim result.steps == saved.steps and result.work.size == saved.work.size
  claim every i in 0..saved.work.size {
    result.position_started(i) == i
      and result.work[i].started_at == saved.work[i].started_at
      and result.work[i].finished_at == saved.work[i].finished_at
  }

  work = List.filled_by(saved.work.size, i => Work {
    step_id: saved.steps[i].id,
    started_at: saved.work[i].started_at,
    finished_at: saved.work[i].finished_at,
  })

  Checklist {
    steps: saved.steps,
    work,
    undoing: saved.undoing,
    outcome: saved.outcome,
    has_go_ahead: saved.has_go_ahead,
  }
}
