// Estimates how urgent a line is, by thermography. Imagine that every move in the line costs a fee,
// which stands for the move that's given up elsewhere. As the fee rises, moving first gains less.
// The fee at which it gains nothing is the line's urgency.
import ./side { BySide, Side }

// Urgencies are found by repeated halving, so they're counted in sixteenths of a coin.
pub const ticks_per_coin = 16

// `walls` has your lead at each fee below the urgency, for either side moving first. From the
// urgency on, both walls are at `mean`, which is the line's fair value. All of these are in ticks.
pub type Heat { walls: BySide<List<Int>>, pub readonly mean: Int }

pub fn Heat.settled(your_lead: Int) -> Heat {
  Heat { walls: BySide { you: [], rival: [] }, mean: your_lead * ticks_per_coin }
}

// With no fee, each side gets its exact result for moving `first`, in coins.
// `best_after(side, fee)` is the best lead that a side can get with a move, before paying for it.
pub fn Heat.contested(first: BySide<Int>, best_after: fn(Side, Size) -> Int) -> Heat {
  claim result.urgency() > 0

  var walls: BySide<List<Int>> = BySide {
    you: [first.you * ticks_per_coin],
    rival: [-first.rival * ticks_per_coin],
  }

  loop {
    fee = walls.you.size
    you_first = best_after(:you, fee) - fee
    rival_first = fee - best_after(:rival, fee)
    if you_first <= rival_first { return Heat { walls, mean: (you_first + rival_first) / 2 } }
    walls.you.push(you_first)
    walls.rival.push(rival_first)
  }
}

pub fn Heat.urgency(self) -> Size { @walls.you.size }

// The lead that `side` gets if `starter` moves first, and every move costs `fee`.
pub fn Heat.lead(self, side: Side, starter: Side, fee: Size) -> Int {
  side.sign() * (@walls.of_side(starter).get(fee) else @mean)
}
