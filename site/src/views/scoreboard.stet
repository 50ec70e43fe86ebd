// The scores, what has just happened, and the controls that don't belong to any one line.
import icons { Icon }
import ../session
import ../words { closing_result, outcome, turn_taken }

pub view Scoreboard() {
  (game, rival) = (session.game, session.rival.title)

  <section class="panel scoreboard" aria-label="Score">
    <dl class="scores">
      <div class="you"><dt>"You"</dt><dd>"{game.score(:you)}"</dd></div>
      <div class="rival"><dt>{rival}</dt><dd>"{game.score(:rival)}"</dd></div>
    </dl>
    <p class="news" role="status">
      if session.history.steps.last() is some(step) {
        who = if step.side() is :you { "You" } else { rival }
        "{who} {turn_taken(step.before.game, step.turn)}. "
      }
      <b>{prompt()}</b>
    </p>
    <p id="closing" class="closing">
      if session.is_your_turn { "{closing_result(game, rival)}" }
    </p>
    <div class="controls">
      <button
        type="button"
        aria-describedby="closing"
        aria-disabled={not session.is_your_turn}
        on.click={session.play(:wait)}
      >
        <Icon name={icons.hourglass}/>
        if session.is_your_turn and game.other_waited { "End day" } else { "Wait" }
      </button>
      <button type="button" disabled={not session.can_undo} on.click={session.undo()}>
        <Icon name={icons.undo_2}/>"Undo"
      </button>
    </div>
  </section>
}

fn prompt() -> Text {
  (game, rival) = (session.game, session.rival.title)
  if game.is_over() { return "{outcome(game.your_lead(), rival)}." }

  if session.is_rivals_turn { return "{rival} is thinking…" }
  if session.history.steps.is_empty() {
    return "Your clients wear caps. Get them to the big tips, with one move in one line each turn."
  }

  "Your turn."
}
