// The coach's advice for this turn, and its mark for your last one.
import ../advice { Advice, Reason }
import ../coach_words { explain, forecast, describe_mark }
import ../session
import ../shown_advice
import ../turns
import ../words { move_label }
import ./labeled_header { LabeledHeader }

pub view CoachPanel() {
  <section class="panel coach" aria-label="Coach" tabindex="-1">
    <header>
      <h2>"Coach"</h2>
      <label>
        <input
          type="checkbox"
          role="switch"
          checked={shown_advice.wants_advice}
          on.change={shown_advice.set_wants_advice(checked)}
        />
        "Advice"
      </label>
    </header>
    <div class="advice" class.roomy={shown_advice.wants_advice}>
      if shown_advice.with_reason is some(given) {
        <Recommendation advice={given.advice} reason={given.reason}/>
      } else if shown_advice.wants_advice {
        <p class="muted">"Let's see what {turns.rival.title} does."</p>
      } else {
        <p class="muted">"Read the gauges yourself. I'll mark each turn once you've taken it."</p>
      }
    </div>
    if session.history.your_last_step() is some(step) and step.mark is some(mark) {
      <div class="mark" class.costly={mark.cost() > 0}>
        <LabeledHeader certainty={:solved}><h3>"Your last turn"</h3></LabeledHeader>
        <p>{describe_mark(step, mark)}</p>
      </div>
    }
  </section>
}

view Recommendation(advice: Advice, reason: Reason) {
  position = session.history.now
  remark = explain(position, reason, turns.rival.title)

  <LabeledHeader certainty={advice.certainty()}><h3>{remark.headline}</h3></LabeledHeader>
  <p>"{remark.detail} {forecast(advice)}"</p>
  if shown_advice.shown_turn is some(:act(at, move)) {
    <p><b>"{move_label(position.game.lines[at], move)}."</b></p>
  }
  <div class="controls">
    if shown_advice.shown_turn is none and advice.turn() is not :wait {
      <button type="button" class="small" on.click={shown_advice.show_move()}>
        "Show the move"
      </button>
    }
    if advice is not :solved(_) {
      <button type="button" class="small" on.click={shown_advice.solve()}>
        "Solve it exactly"
      </button>
    }
  </div>
}
