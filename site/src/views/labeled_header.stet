// A heading, with the badge that says whether what follows is an estimate or has been solved.
import ../advice { Certainty }

pub view LabeledHeader(certainty: Certainty, children: view()) {
  <header>
    children()
    <span class="certainty" class.solved={certainty is :solved}>{certainty.label}</span>
  </header>
}
