// Five small puzzles. Each can be won only by starting in the right line.
import json { Json }
import ./game { Game, Turn }
import ./line { Line }
import ./notation { line_of }

pub table Lesson | title: Str {
  biggest_fight  | "Pick the biggest fight"
  real_threat    | "A threat"
  small_threat   | "The same threat?"
  early_block    | "Look past the gap"
  forcing_move   | "Outwit the gauges"
}

pub Lesson is Json

pub fn Lesson.next(self) -> Lesson? { Lesson.all.get(Int(self) + 1) }

pub fn Lesson.start(self) -> Game {
  Game(@lines(), if @rivals_opening() is none { :you } else { :rival })
}

// The threat with which the rival begins, in the lessons that have one.
pub fn Lesson.rivals_opening(self) -> Turn? {
  if self is :real_threat | :small_threat { :act(0, :swap(2)) } else { none }
}

fn Lesson.lines(self) -> List<Line> {
  match self {
    :biggest_fight => [
      line_of(:bakery, "9R 2Y!"), line_of(:post_office, "15s 14s 11Y! 8R"),
      line_of(:pharmacy, "12s 4R!"),
    ]
    :real_threat => [line_of(:bakery, "12Y 4s 3R!!"), line_of(:post_office, "7R 5s 2Y!")]
    :small_threat => [line_of(:bakery, "7Y 4s 3R!!"), line_of(:post_office, "7R 5s 2Y!")]
    :early_block => [
      line_of(:bakery, "15Y 5Y 2R!!"), line_of(:post_office, "10R 9R 6Y!"),
      line_of(:pharmacy, "8s 2R!"),
    ]
    :forcing_move => [line_of(:bakery, "14R 4R 2Y!!"), line_of(:post_office, "9R 8Y 3Y!")]
  }
}

pub fn Lesson.question(self) -> Str {
  match self {
    :biggest_fight =>
      "The post office has the biggest tips. But where does it matter most who moves first?"
    :real_threat =>
      "Cleo edges up behind Ada, with an excuse to spare. Will you defend, or grab the post office?"
    :small_threat =>
      "Cleo is after Ada's place again, but it's worth less today. Will you defend this time?"
    :early_block => "Going first gains you 8 at the post office, and only 6 at the bakery. So why do the gauges disagree?"
    :forcing_move => "The gauges are only estimates, and here they point the wrong way. Can you move first in both lines?"
  }
}

pub fn Lesson.moral(self) -> Str {
  match self {
    :biggest_fight => "Urgency is about what changes hands, and not how big the tips are. Take the highest gauge first."
    :real_threat => "The threat sent the bakery's gauge to 8, above the post office's 5. Answer a threat that tops every other gauge."
    :small_threat => "The threat was worth 3, and the post office 5. Ignore a threat when another gauge reads higher."
    :early_block => "Cleo's swap would have forced an answer, so your rival would have had those 6 without spending a turn. They count in full, where an ordinary gap counts half."
    :forcing_move => "Your swap sent the bakery's gauge to 10, so your rival had to answer, and the turn came back to you."
  }
}
