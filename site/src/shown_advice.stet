// The advice that the page shows now, which depends on how much help you've asked the coach for.
import ./advice { Advice, AdviceWithReason, advise }
import ./drilling
import ./game { Game, Turn }
import ./session
import ./turns

// Advice would give a lesson away, so there it starts switched off. A drill that's played out
// shares that switch.
var wants_advice_on_days = true
var wants_advice_in_lessons = false

pub live wants_advice = match session.occasion {
  :day => @wants_advice_on_days
  :lesson(_) => @wants_advice_in_lessons
  :drill(_) => drilling.is_played_out and @wants_advice_in_lessons
}

// Each request is kept with the game that it was made in, and only counts while that game is shown.
var asked_to_solve: Game? = none
var asked_for_move: Game? = none

pub live with_reason: AdviceWithReason? = if not @wants_advice or not turns.is_yours {
  none
} else {
  advise(session.history.now, turns.news?.turn, @asked_to_solve)
}

pub live advice: Advice? = @with_reason?.advice

tested claim if @advice is some(:solved(solution)) { solution.game == session.game }

pub live shown_turn: Turn? = if @asked_for_move == session.game { @advice?.turn() } else { none }

tested claim if drilling.is_covered { @with_reason is none and @shown_turn is none }

pub fn set_wants_advice(is_wanted: Bool) {
  if session.occasion is :day {
    @wants_advice_on_days = is_wanted
  } else {
    @wants_advice_in_lessons = is_wanted
  }
}

pub fn solve() { @asked_to_solve = session.game }

pub fn show_move() { @asked_for_move = session.game }
