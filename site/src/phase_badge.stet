// A word or two on how far a changeover has got.
import ../../share/checklist { Phase }

pub view PhaseBadge(phase: Phase) {
  match phase {
    :planning => <span class="badge phase">"Planning"</span>
    :under_way => <span class="badge phase primary">"Under way"</span>
    :retreating => <span class="badge phase danger">"Retreating"</span>
    :rolled_back => <span class="badge phase">"Turned back"</span>
    :complete => <span class="badge phase success">"Complete"</span>
  }
}
