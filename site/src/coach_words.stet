// Puts the coach's advice, its marks and its verdicts on drills into words.
import ./advice { Advice, Reason }
import ./drills { Drill }
import ./estimates { urgency_elsewhere }
import ./game { Turn }
import ./history { Mark, Step }
import ./position { Position }
import ./signs { the }
import ./words { coins, turn_taken }

pub data Remark { headline: Text, detail: Text }

pub fn explain(position: Position, reason: Reason, rival: Str) -> Remark {
  match reason {
    :most_urgent(at) => Remark {
      headline: "Play at {site(position, at)}",
      detail: "Moving there first is {worth(position, at)}, and no line is more urgent.",
    }
    :answers_threat(at) => Remark {
      headline: "Answer at {site(position, at)}",
      detail: "{rival} threatens a follow-up {worth(position, at)}. {elsewhere(position, at)}",
    }
    :ignores_threat(at, threat) => Remark {
      headline: "Ignore the threat",
      detail: "{rival}'s follow-up at {site(position, threat)} is {worth(position, threat)}. "
        + "Play at {site(position, at)}, where a move is {worth(position, at)}.",
    }
    :ties_with_threat(at, threat) => Remark {
      headline: "Play at {site(position, at)}",
      detail: "Moving there first is {worth(position, at)}, and so is {rival}'s follow-up at "
        + "{site(position, threat)}. The gauges can't choose between them.",
    }
    :beats_gauges(at) => Remark {
      headline: "Play at {site(position, at)}",
      detail: "The gauges mislead here. Every move in a more urgent line ends worse.",
    }
    :collects(at) => Remark {
      headline: "Collect at {site(position, at)}",
      detail: "Every line is settled, but that one needs a move to bring in what it's worth.",
    }
    :waits => Remark {
      headline: if position.game.other_waited { "End the day" } else { "Wait" },
      detail: "There's nothing to gain by moving.",
    }
  }
}

fn site(position: Position, at: Size) -> Text { the(position.game.lines[at].counter) }

fn worth(position: Position, at: Size) -> Text {
  "worth about {coins(position.parts[at].heat.urgency())}"
}

fn elsewhere(position: Position, at: Size) -> Text {
  urgency = urgency_elsewhere(position, at)
  if urgency == 0 { return "Nothing else is urgent." }
  "The best move elsewhere is worth about {coins(urgency)}."
}

pub fn forecast(advice: Advice) -> Text {
  lead = advice.your_lead()
  standing = if lead == 0 {
    "level"
  } else if lead > 0 {
    "{coins(lead)} ahead"
  } else {
    "{coins(-lead)} behind"
  }

  match advice {
    :estimate(_, _) => "You should finish about {standing}."
    :solved(_) => "If you both play perfectly, you finish {standing}."
  }
}

// What a turn cost, by its mark.
pub fn describe_mark(step: Step, mark: Mark) -> Text {
  if mark.cost() == 0 { return "Nothing was better." }
  "It cost you {mark.cost()}. You could have {turn_taken(step.before.game, mark.best_turn)}."
}

pub fn drill_verdict(drill: Drill, turn: Turn) -> Text {
  claim result == "Right call" or result == "Wrong call"
  claim (result == "Right call") == (turn.is_in(drill.threat) == (drill.answering > drill.ignoring))

  if drill.call_of(turn) == drill.right_call() { "Right call" } else { "Wrong call" }
}

// What the gauges make of a drill's threat.
pub fn gauges_remark(drill: Drill) -> Remark {
  (position, at) = (drill.position, drill.threat)
  Remark {
    headline: match drill.gauges_call() {
      some(call) => "The gauges would {call.name}"
      none => "The gauges can't choose"
    },
    detail: "Moving first at {site(position, at)} is {worth(position, at)}. "
      + elsewhere(position, at),
  }
}

expect forecast(:estimate(:wait, -24)) == "You should finish about 1.5 behind."
expect forecast(:estimate(:wait, 0)) == "You should finish about level."
