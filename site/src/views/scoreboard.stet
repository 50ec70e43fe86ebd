// The scores, what has just happened, and the controls that don't belong to any one line.
import icons { Icon }
import ../coach_words { drill_verdict }
import ../session
import ../words { closing_result, outcome, turn_taken }

pub view Scoreboard() {
  (game, rival) = (session.game, session.rival.title)

  <section class="panel scoreboard" aria-label="Score">
    <dl class="scores">
      <div class="you"><dt>"You"</dt><dd>"{game.score(:you)}"</dd></div>
      <div class="rival"><dt>{rival}</dt><dd>"{game.score(:rival)}"</dd></div>
    </dl>
    <p class="news" role="status">
      if session.news is some(news) { "{news.who} {turn_taken(news.before, news.turn)}. " }
      <b>{prompt()}</b>
    </p>
    <p id="closing" class="closing">
      if session.is_your_turn { "{closing_result(game, rival)}" }
    </p>
    <div class="controls">
      <button
        type="button"
        aria-describedby="closing"
        aria-disabled={not session.is_your_turn}
        class.taken={session.judged_step?.turn is some(:wait)}
        on.click={session.play(:wait)}
      >
        <Icon name={icons.hourglass}/>
        if session.is_your_turn and game.other_waited { "End day" } else { "Wait" }
      </button>
      <button type="button" disabled={not session.can_undo} on.click={session.undo()}>
        <Icon name={icons.undo_2}/>"Undo"
      </button>
    </div>
  </section>
}

fn prompt() -> Text {
  (game, rival) = (session.game, session.rival.title)
  if game.is_over() { return "{outcome(game.your_lead(), rival)}." }

  if session.is_rivals_turn { return "{rival} is thinking…" }
  if session.is_covered { return "Answer or ignore?" }
  if session.occasion is :drill(drill, :judged(step)) {
    return "{drill_verdict(drill, step.turn)}."
  }

  if session.news is none {
    return "Your clients wear caps. Get them to the big tips, with one move in one line each turn."
  }

  "Your turn."
}
