import ./advice { work_out }
import ./heat { ticks_per_coin }
import ./history { History }
import ./rule_helpers { legal_turns }
import ./words { turn_taken }

fn summary(day: Day) -> Text {
  drill = drill_of(day) else return "none"
  "{turn_taken(drill.before, drill.last_turn)}: {drill.answering} or {drill.ignoring}"
}

test "a drill is Stella's first threat whose calls differ by 2 or more" {
  expect summary(1) == "left a bag by Abe at the station: 8 or 6"
  expect summary(2) == "swapped Kit with Ida at the post office: 6 or 1"
  expect summary(4) == "swapped Ida with Gia at the post office: 4 or 6"
  expect summary(8) == "swapped Otto with Nia at the pharmacy: 4 or 8"
  expect summary(34) == "advanced to serve Abe at the station: 5 or 7"
  expect summary(17).ends_with(": 7 or 3") and summary(16) == "none"
}

test "days 1 to 100 have 40 threats to answer and 44 to ignore" {
  set_time_limit(120s)
  var calls = List<Call>(), without = List<Int>()
  for day in 1..=100 {
    if drill_of(day) is some(drill) { calls.push(drill.right_call()) } else { without.push(day) }
  }

  expect Call.all.map(call => calls.count(right => right == call)) == [40, 44]
  expect without == [16, 20, 39, 41, 46, 50, 55, 61, 62, 64, 68, 78, 79, 80, 82, 83]
}

// Your final lead after each legal turn, which is solved by itself.
fn leads_after(position: Position) -> List<(Turn, Int)> {
  legal_turns(position.game).map(turn => {
    next = position.after(turn) else panic("that turn isn't allowed")
    if next.game.is_over() { return (turn, next.game.your_lead()) }
    advice = work_out(next)
    expect advice.label() == "Solved"
    (turn, advice.your_lead() / ticks_per_coin)
  })
}

test "each call is worth what its best turn gives" {
  set_time_limit(120s)
  drill = drill_of(each(3, 5, 6, 7, 9, Int.max_value() - 1)) else panic("that day has no drill")
  leads = leads_after(drill.position)
  for (call, worth) in [(Call.answer, drill.answering), (Call.ignore, drill.ignoring)] {
    expect leads.filter(((turn, _)) => drill.call_of(turn) == call).map(it => it.1).max() == worth
  }

  expect drill.call_of(:wait) is :ignore
}

// These take the longest searches of the first 4,000 days.
test "on the hardest drills, every turn gets a mark that agrees with the calls" {
  set_time_limit(120s)
  drill = drill_of(each(1242, 1786, 3805)) else panic("that day has no drill")
  for turn in legal_turns(drill.position.game) {
    var history = History(drill.position.game)
    expect history.play(turn)
    expect history.steps[0].mark?.best_lead == max(drill.answering, drill.ignoring)
  }
}
