// The "Most urgent first" switch, and the order in which the page lists the lines. The game and the
// coach know nothing of either.
import json { Json }
import storage
import ./drilling
import ./listing { switch_order, usual_order }
import ./session
import ./turns

data Sorting { is_on: Bool = false }
Sorting is Json

live saved = storage.slot("sorting", Sorting {})

// The order by the gauges, as it was last set. The gauges move on while the rival is thinking.
var held = current_order()

pub live is_on = @saved.value.is_on

// Sorting a covered drill would give its gauges away.
pub live order: List<Size> = if @is_on and not drilling.is_covered {
  @held
} else {
  usual_order(session.game.lines.size)
}

tested claim @order.sorted() == usual_order(session.game.lines.size)
tested claim if not turns.is_rivals { @held == current_order() }

pub fn set_is_on(is_on: Bool) { @saved.set(Sorting { is_on }) }

fn current_order() -> List<Size> { switch_order(session.history.now.parts) }

// This is when your turn begins, however it came about, and when the game ends.
task follow_the_game {
  run while not turns.is_rivals
  restart on session.game

  @held = current_order()
}

// These set the order even if the rival is thinking.
task start_afresh {
  restart on @is_on, session.games_opened

  @held = current_order()
}
