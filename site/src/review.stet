// What there is to say about a game once it's over.
import fields
import ./estimates { estimated_lead }
import ./game { Game }
import ./heat { ticks_per_coin }
import ./history { History }
import ./line { Line }
import ./signs { name_at, name_of, no_name_is_shared, title_of }

// Your final lead as it looked at one moment, in ticks.
pub data Outlook { estimated: Int, solved: Int? }

// One outlook for the start of each turn, and one for the end.
pub fn outlooks(history: History) -> List<Outlook> {
  var found = history.steps.map(step => {
    sign = step.side().sign()
    solved = step.mark.map(mark => sign * mark.best_lead * ticks_per_coin)
    Outlook { estimated: sign * estimated_lead(step.before), solved }
  })

  final_lead = history.now.game.your_lead() * ticks_per_coin
  found.push(Outlook { estimated: final_lead, solved: final_lead })
  found
}

pub data Receipt { client: Text, counter: Text, paid_to: Text, tip: Int }
pub Receipt is fields.Fields

// One receipt for each client who has been served.
pub fn receipts(game: Game, rival: Str) -> List<Receipt> {
  claim every line in game.lines { miss_nobody(result, line, line.served, rival) }
  claim every receipt in result {
    any line in game.lines { receipt.is_from(line, rival) }
  }

  claim if have_own_counters(game.lines) { name_nobody_twice(result) }
  claim if rival != "You" {
    paid_to(result, "You") == game.score(:you) and paid_to(result, rival) == game.score(:rival)
  }

  var found = List<Receipt>()
  for done, line in game.lines {
    invariant every receipt in found {
      any earlier in game.lines[..done] { receipt.is_from(earlier, rival) }
    }

    // Nobody in an earlier line has been missed.
    invariant every earlier in game.lines[..done] {
      miss_nobody(found, earlier, earlier.served, rival)
    }

    invariant if rival != "You" {
      paid_to(found, "You") == game.lines[..done].sum(earlier => earlier.earned(:you))
        and paid_to(found, rival) == game.lines[..done].sum(earlier => earlier.earned(:rival))
    }

    // Each counter has its own names, so this line's receipts repeat none from an earlier line.
    proof no_name_is_shared()
    found.append(receipts_in(line, rival))
  }

  found
}

fn receipts_in(line: Line, rival: Str) -> List<Receipt> {
  claim miss_nobody(result, line, line.served, rival) and name_nobody_twice(result)
  claim every receipt in result { receipt.is_from(line, rival) }
  claim if rival != "You" {
    paid_to(result, "You") == line.earned(:you) and paid_to(result, rival) == line.earned(:rival)
  }

  var found = List<Receipt>()
  for place in 0..line.served {
    invariant every receipt in found {
      any earlier in 0..place { receipt.is_for(line, earlier, rival) }
    }

    invariant miss_nobody(found, line, place, rival) and name_nobody_twice(found)
    invariant if rival != "You" {
      paid_to(found, "You") == range_list(0, place).sum(at => line.tip_for(:you, at))
        and paid_to(found, rival) == range_list(0, place).sum(at => line.tip_for(:rival, at))
    }

    proof no_name_is_shared()
    side = line.people[place].side else continue
    found.push(Receipt {
      client: name_at(line, place),
      counter: title_of(line.counter),
      paid_to: if side is :you { "You" } else { rival },
      tip: line.tips[place],
    })
  }

  found
}

// It's the receipt of the client in this place.
spec fn Receipt.is_for(self, line: Line, place: Int, rival: Str) -> Bool {
  0 <= place < line.served
    and line.people[place].side is some(side)
    and @client == name_of(line.counter, line.people[place])
    and @counter == title_of(line.counter)
    and @paid_to == (if side is :you { "You" } else { rival })
    and @tip == line.tips[place]
}

spec fn Receipt.is_from(self, line: Line, rival: Str) -> Bool {
  any place in 0..line.served { @is_for(line, place, rival) }
}

// Every client among the line's first `count` people has a receipt.
spec fn miss_nobody(found: [Receipt], line: Line, count: Int, rival: Str) -> Bool {
  require count <= line.served

  every place in 0..count {
    line.people[place].side is none or any receipt in found { receipt.is_for(line, place, rival) }
  }
}

spec fn name_nobody_twice(found: [Receipt]) -> Bool {
  every later, receipt in found {
    every earlier in 0..later { found[earlier].client != receipt.client }
  }
}

spec fn have_own_counters(lines: [Line]) -> Bool {
  every later, line in lines {
    every earlier in 0..later { lines[earlier].counter != line.counter }
  }
}

spec fn paid_to(found: [Receipt], name: Str) -> Int {
  found.sum(receipt => if receipt.paid_to == name { receipt.tip } else { 0 })
}
