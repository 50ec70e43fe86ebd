// The coach's advice for this turn, and its mark for your last one.
import ../briefing { Briefing }
import ../coaching { explain, forecast, describe_mark }
import ../hints
import ../session
import ../words { move_label }

pub view CoachPanel() {
  <section class="panel coach" aria-label="Coach" tabindex="-1">
    <header>
      <h2>"Coach"</h2>
      <label>
        <input
          type="checkbox"
          role="switch"
          checked={hints.wants_advice}
          on.change={hints.set_wants_advice(checked)}
        />
        "Advice"
      </label>
    </header>
    <div class="advice" class.roomy={hints.wants_advice}>
      if hints.briefing is some(briefing) {
        <Recommendation briefing={briefing}/>
      } else if hints.wants_advice {
        <p class="muted">"Let's see what {session.rival.title} does."</p>
      } else {
        <p class="muted">"Read the gauges yourself. I'll mark each turn once you've taken it."</p>
      }
    </div>
    if session.history.your_last_step() is some(step) and step.mark is some(mark) {
      <div class="mark" class.costly={mark.cost() > 0}>
        <header><h3>"Your last turn"</h3><span class="certainty solved">"Solved"</span></header>
        <p>{describe_mark(step, mark)}</p>
      </div>
    }
  </section>
}

view Recommendation(briefing: Briefing) {
  (position, advice) = (session.history.now, briefing.advice)
  remark = explain(position, briefing.reason, session.rival.title)

  <header>
    <h3>{remark.headline}</h3>
    <span class="certainty" class.solved={advice is :solved(_)}>{advice.label()}</span>
  </header>
  <p>"{remark.detail} {forecast(advice)}"</p>
  if hints.shown_turn is some(:act(at, move)) {
    <p><b>"{move_label(position.game.lines[at], move)}."</b></p>
  }
  <div class="controls">
    if hints.shown_turn is none and advice.turn() is not :wait {
      <button type="button" class="small" on.click={hints.show_move()}>"Show the move"</button>
    }
    if advice is not :solved(_) {
      <button type="button" class="small" on.click={hints.solve()}>"Solve it exactly"</button>
    }
  </div>
}
