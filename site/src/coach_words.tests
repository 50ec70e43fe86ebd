import ./advice { reason_for, work_out }
import ./days { deal }
import ./game { Turn }
import ./heat { ticks_per_coin }
import ./lessons { Lesson }
import ./rule_helpers { legal_turns, wander }

// The mover's final lead after this turn, in ticks.
fn result_of(position: Position, turn: Turn) -> Int {
  next = position.after(turn) else panic("that turn isn't allowed")
  sign = position.game.mover.sign()
  if next.game.is_over() { return sign * next.game.your_lead() * ticks_per_coin }
  advice = work_out(next)
  expect advice.label() == "Solved"
  sign * advice.your_lead()
}

// The proofs stop at a Reason, so this goes by the words. It returns the phrase that it checked.
fn check_remark(position: Position, last: Turn?) -> Text {
  turn = work_out(position).turn()
  remark = explain(position, reason_for(position, turn, last), "Gus")
  said = "{remark.headline}. {remark.detail}"
  (parts, turns, best) = (position.parts, legal_turns(position.game), result_of(position, turn))
  if said.contains("There's nothing to gain by moving") {
    expect turn is :wait and turns.all(other => result_of(position, other) <= best)
    expect (remark.headline == "End the day") == position.game.other_waited
    return remark.headline
  }

  :act(at, _) = turn else panic("the coach names a line, but advises waiting")
  (part, shop) = (parts[at], the(parts[at].line.counter))
  more_urgent = turns.filter(
    other => other is :act(line, _) and parts[line].heat.urgency() > part.heat.urgency()
  )
  if said.contains("Every move in a more urgent line ends worse") {
    expect remark.headline == "Play at {shop}" and not more_urgent.is_empty()
    expect more_urgent.all(other => result_of(position, other) < best)
    return "ends worse"
  }

  if said.contains("Every line is settled") {
    expect remark.headline == "Collect at {shop}"
    expect parts.all(other => other.moving_first(:you) == other.moving_second(:you))
    expect part.line.lead(position.game.mover) < part.moving_first(position.game.mover)
    return "settled"
  }

  expect parts.all(other => other.heat.urgency() <= part.heat.urgency())
  reading = "worth about {coins(part.heat.urgency())}"
  if said.contains("no line is more urgent") {
    expect said.starts_with("Play at {shop}. Moving there first is {reading},")
    return "most urgent"
  }

  some(:act(threat, _)) = last else panic("the coach sees a threat, but nobody has moved")
  if threat == at {
    expect said.starts_with("Answer at {shop}. Gus threatens a follow-up {reading}.")
    is_alone = parts.count(other => not other.is_settled()) == 1
    expect said.contains("Nothing else is urgent") == is_alone
    return if is_alone { "only threat" } else { "answer" }
  }

  (threatened, urgency) = (the(parts[threat].line.counter), parts[threat].heat.urgency())
  if urgency == part.heat.urgency() {
    expect said.starts_with("Play at {shop}. Moving there first is {reading}, and so is Gus's")
    expect said.ends_with("follow-up at {threatened}. The gauges can't choose between them.")
    return "tie"
  }

  expect said.starts_with("Ignore the threat. Gus's follow-up at {threatened} is")
  expect said.ends_with("about {coins(urgency)}. Play at {shop}, where a move is {reading}.")
  "ignore"
}

test "all that the coach says of a solved game is true, through lessons and whole days" {
  set_time_limit(120s)
  var checked = Set<Text>()
  for start in Lesson.all.map(lesson => lesson.start()) + [deal(1), deal(2)] {
    for stride in [1, 4, 7] {
      for stop in wander(start, stride) { checked.add(check_remark(stop.position, stop.last)) }
    }
  }

  for phrase in [
    "Wait", "End the day", "ends worse", "settled", "most urgent", "only threat", "answer",
    "ignore", "tie",
  ] {
    expect checked.has(phrase)
  }
}
