// What there is to say about a game once it's over.
import fields
import ./game { Game }
import ./gauges { estimated_lead }
import ./heat { ticks_per_coin }
import ./history { History }
import ./signs { name_at, title_of }

// Your final lead as it looked at one moment, in ticks.
pub data Outlook { estimated: Int, solved: Int? }

// One outlook for the start of each turn, and one for the end.
pub fn outlooks(history: History) -> List<Outlook> {
  var found = history.steps.map(step => {
    sign = step.side().sign()
    solved = step.mark.map(mark => sign * mark.best_lead * ticks_per_coin)
    Outlook { estimated: sign * estimated_lead(step.before), solved }
  })

  final_lead = history.now.game.your_lead() * ticks_per_coin
  found.push(Outlook { estimated: final_lead, solved: final_lead })
  found
}

pub data Receipt { client: Text, counter: Text, paid_to: Text, tip: Int }
pub Receipt is fields.Fields

// One receipt for each client who has been served.
pub fn receipts(game: Game, rival: Str) -> List<Receipt> {
  var found = List<Receipt>()
  for line in game.lines {
    for place in 0..line.served {
      side = line.people[place].side else continue
      found.push(Receipt {
        client: name_at(line, place),
        counter: title_of(line.counter),
        paid_to: if side is :you { "You" } else { rival },
        tip: line.tips[place],
      })
    }
  }

  found
}
