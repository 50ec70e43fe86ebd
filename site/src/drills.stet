// A drill is a threat that you have to answer or ignore, along with what each call is worth.
import json { Json }
import ./advice { estimate, threat_after }
import ./days { Day, deal }
import ./estimates { ranked_turns, urgency_at, urgency_elsewhere }
import ./game { Game, Turn }
import ./perfect_play { best_lead_in, falls_short, matches_the_game }
import ./position { Position }
import ./rivals { Rival }
import ./search { best_lead_among }
import ./settled { are_settled }

pub const drill_rival = Rival.steady

// Calls that are any closer than this don't make a drill.
const least_gap = 2

pub type Call = answer | ignore
pub Call is Json

// The rival took `last_turn` in the game `before`, and so made a threat in the line at `threat`.
pub type Drill {
  pub readonly day: Day,
  pub readonly before: Game,
  pub readonly last_turn: Turn,
  pub readonly position: Position,
  pub readonly threat: Size,
  pub readonly answering: Int,
  pub readonly ignoring: Int,
}
  claim @before.after(@last_turn) == @position.game
  claim faces_threat(@position.game, @last_turn, @threat)
  claim are_the_worths(@position.game, @threat, @answering, @ignoring)
  claim (@answering - @ignoring).abs() >= 2

// It's your turn, and the rival's move has left the line at `threat` unsettled.
spec fn faces_threat(game: Game, last_turn: Turn, threat: Size) -> Bool {
  game.mover is :you
    and last_turn.is_in(threat)
    and threat < game.lines.size
    and not are_settled([game.lines[threat]])
}

// Each is the final lead that the best turn of its kind gives, with perfect play.
spec fn are_the_worths(game: Game, threat: Size, answering: Int, ignoring: Int) -> Bool {
  (every turn: Turn {
    if game.after(turn) is some(next) {
      -best_lead_in(next) <= if turn.is_in(threat) { answering } else { ignoring }
    }
  })
    and (any turn: Turn { turn.is_in(threat) and gives(game, turn, answering) })
    and (any turn: Turn { not turn.is_in(threat) and gives(game, turn, ignoring) })
}

spec fn gives(game: Game, turn: Turn, lead: Int) -> Bool {
  game.after(turn) is some(next) and -best_lead_in(next) == lead
}

// Plays the day, with the estimate's turns as yours, until a threat makes a drill.
pub fn drill_of(day: Day) -> Drill? {
  claim if result is some(drill) { drill.day == day }

  var position = Position(deal(day)), last: Turn? = none
  while not position.game.is_over() {
    is_yours = position.game.mover is :you
    turn = if is_yours { estimate(position).turn() } else { drill_rival.choose(position, last) }
    next = position.after(turn) else panic("the coach and the rivals take legal turns")
    if drill_at(day, position.game, turn, next) is some(drill) { return drill }
    position = next
    last = turn
  }

  none
}

fn drill_at(day: Day, before: Game, turn: Turn, position: Position) -> Drill? {
  proved require before.after(turn) == position.game
  spec game = position.game
  claim if result is some(drill) { drill.day == day and drill.position.game == game }

  // No threat is passed over unless its calls are too close.
  claim if result is none {
    every threat: Size, answering: Int, ignoring: Int {
      if faces_threat(game, turn, threat) and are_the_worths(game, threat, answering, ignoring) {
        (answering - ignoring).abs() < 2
      }
    }
  }

  if position.game.mover is :rival { return none }
  threat = try threat_after(position, turn)
  turns = ranked_turns(position)
  answering = best_lead_among(position, turns.filter(mine => mine.is_in(threat)))
    else panic("both sides can move in a line that isn't settled")
  ignoring = best_lead_among(position, turns.filter(mine => not mine.is_in(threat)))
    else panic("waiting is always allowed")
  if (answering - ignoring).abs() < least_gap { return none }
  Drill { day, before, last_turn: turn, position, threat, answering, ignoring }
}

pub fn Drill.call_of(self, turn: Turn) -> Call {
  claim (result is :answer) == (turn is :act(at, _) and at == @threat)

  if turn.is_in(@threat) { :answer } else { :ignore }
}

pub fn Drill.right_call(self) -> Call {
  claim (result is :answer) == (@answering > @ignoring)

  if @answering > @ignoring { :answer } else { :ignore }
}

// The call that the urgencies point to, or none if they can't choose.
pub fn Drill.gauges_call(self) -> Call? {
  spec threatened = urgency_at(@position, @threat)
  claim (result is some(:answer)) == every at in 0..@position.parts.size {
    at == @threat or urgency_at(@position, at) < threatened
  }

  claim (result is some(:ignore))
    == any at in 0..@position.parts.size { urgency_at(@position, at) > threatened }

  here = @position.parts[@threat].heat.urgency()
  elsewhere = urgency_elsewhere(@position, @threat)
  if here == elsewhere { return none }
  if here > elsewhere { :answer } else { :ignore }
}

// A best turn is never called wrong, and a turn that's called wrong always costs at least 2.
pub proof fn judges_fairly(drill: Drill, turn: Turn) {
  spec game = drill.position.game
  claim if not falls_short(game, turn) { drill.call_of(turn) == drill.right_call() }
  claim if game.after(turn) is some(next) and drill.call_of(turn) != drill.right_call() {
    -best_lead_in(next) <= best_lead_in(game) - 2
  }

  // The better call is worth the game's own best lead.
  matches_the_game(game)
  prove best_lead_in(game) == max(drill.answering, drill.ignoring)
}
