// The scores, what has just happened, and the controls that don't belong to any one line.
import icons { Icon }
import ../coach_words { drill_verdict }
import ../drilling
import ../session
import ../turns
import ../words { closing_result, outcome, turn_taken }

pub view Scoreboard() {
  (game, rival) = (session.game, turns.rival.title)

  <section class="panel scoreboard" aria-label="Score">
    <dl class="scores">
      <div class="you"><dt>"You"</dt><dd>"{game.score(:you)}"</dd></div>
      <div class="rival"><dt>{rival}</dt><dd>"{game.score(:rival)}"</dd></div>
    </dl>
    <p class="news" role="status">
      if turns.news is some(news) { "{news.who} {turn_taken(news.before, news.turn)}. " }
      <b>{prompt()}</b>
    </p>
    <p id="closing" class="closing">
      if turns.is_yours { "{closing_result(game, rival)}" }
    </p>
    <div class="controls">
      <button
        type="button"
        aria-describedby="closing"
        aria-disabled={not turns.is_yours}
        class.taken={drilling.judged_step?.turn is some(:wait)}
        on.click={turns.play(:wait)}
      >
        <Icon name={icons.hourglass}/>
        if turns.is_yours and game.other_waited { "End day" } else { "Wait" }
      </button>
      <button type="button" disabled={not session.can_undo} on.click={session.undo()}>
        <Icon name={icons.undo_2}/>"Undo"
      </button>
    </div>
  </section>
}

fn prompt() -> Text {
  (game, rival) = (session.game, turns.rival.title)
  if game.is_over() { return "{outcome(game.your_lead(), rival)}." }

  if turns.is_rivals { return "{rival} is thinking…" }
  if drilling.is_covered { return "Answer or ignore?" }
  if drilling.drill is some(drill) and drilling.judged_step is some(step) {
    return "{drill_verdict(drill, step.turn)}."
  }

  if turns.news is none {
    return "Your clients wear caps. Get them to the big tips, with one move in one line each turn."
  }

  "Your turn."
}
