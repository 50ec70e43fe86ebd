// The two professional queuers.
pub type Side = you | rival

pub fn Side.other(self) -> Side {
  if self is :you { :rival } else { :you }
}

// Multiplying by this turns your lead into this side's lead, and back.
pub fn Side.sign(self) -> Int {
  if self is :you { 1 } else { -1 }
}

// One value for each of the two sides.
pub data BySide<T> { you: T, rival: T }

pub fn BySide.of_side(self, side: Side) -> edit T {
  if side is :you { @you } else { @rival }
}
