// Puts moves and results into words.
import ./game { Game, Turn }
import ./heat { ticks_per_coin }
import ./line { Line, Move }
import ./side { Side }
import ./signs { name_at, the }

// Why a typed number was refused.
pub const bad_number = "That has to be a whole number, from 1 to about nine quintillion."

// A move as an instruction, such as "Swap Eve with Dev".
pub fn move_label(line: Line, move: Move) -> Text {
  verb = match move {
    :advance => "Advance to serve"
    :swap(_) => "Swap"
    :bag(_) => "Leave a bag by"
  }

  "{verb} {people_in(line, :you, move)}"
}

// A turn that was taken in `game`, such as "swapped Eve with Dev at the bakery".
pub fn turn_taken(game: Game, turn: Turn) -> Text {
  :act(at, move) = turn else return if game.other_waited { "waited too" } else { "waited" }
  line = game.lines[at]
  verb = match move {
    :advance => "advanced to serve"
    :swap(_) => "swapped"
    :bag(_) => "left a bag by"
  }

  "{verb} {people_in(line, game.mover, move)} at {the(line.counter)}"
}

fn people_in(line: Line, side: Side, move: Move) -> Text {
  match move {
    :advance =>
      listed(List.filled_by(line.advance_count(side), at => name_at(line, line.served + at)))
    :swap(from) => {
      to = line.swap_target(side, from) else panic("only legal moves are described")
      "{name_at(line, from)} with {name_at(line, to)}"
    }
    :bag(place) => name_at(line, place)
  }
}

fn listed(names: [Text]) -> Text {
  if names.size <= 1 { return names.join("") }
  "{names[..names.size - 1].join(", ")} and {names[names.size - 1]}"
}

expect listed(["Ada"]) == "Ada" and listed(["Ada", "Ben", "Cleo"]) == "Ada, Ben and Cleo"

pub fn outcome(your_lead: Int, rival: Str) -> Text {
  if your_lead == 0 { return "It's a tie" }
  if your_lead > 0 { "You win by {your_lead}" } else { "{rival} wins by {-your_lead}" }
}

expect [2, 0, -3].map(lead => outcome(lead, "Gus"))
  == ["You win by 2", "It's a tie", "Gus wins by 3"]

// What your waiting would lead to.
pub fn closing_result(game: Game, rival: Str) -> Text {
  lead = game.closing_lead(:you)
  sentence = outcome(lead, rival)

  // Only the rival's name keeps its capital.
  ending = if lead < 0 { sentence } else { sentence.lower_ascii() }
  if game.other_waited {
    "End the day now and {ending}."
  } else {
    "If {rival} waits too, {ending}."
  }
}

// A number of ticks in coins, to the nearest tenth.
pub fn coins(ticks: Int) -> Text {
  tenths = (ticks.abs() * 10 + ticks_per_coin / 2) / ticks_per_coin
  sign = if ticks < 0 { "−" } else { "" }
  if tenths % 10 == 0 { "{sign}{tenths / 10}" } else { "{sign}{tenths / 10}.{tenths % 10}" }
}

pub fn signed_coins(ticks: Int) -> Text {
  if ticks > 0 { "+{coins(ticks)}" } else { coins(ticks) }
}

pub fn signed(lead: Int) -> Text { signed_coins(lead * ticks_per_coin) }

expect [78, 0, -8, -160].map(signed_coins) == ["+4.9", "0", "−0.5", "−10"]
