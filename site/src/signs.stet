// What the counters and the people in their lines are called, and how each counter's rules are put.
import ./counter { AdvanceRule, BagRule, Counter, SwapRule }
import ./line { Line, Person, max_people }

pub table title_of(counter: Counter) -> Str {
  :bakery      => "Bakery"
  :post_office => "Post office"
  :pharmacy    => "Pharmacy"
  :box_office  => "Box office"
  :station     => "Station"
}

// The counter's name as it's written inside a sentence.
pub fn the(counter: Counter) -> Text { "the {title_of(counter).lower_ascii()}" }

pub table advance_sign(rule: AdvanceRule) -> Str {
  :own_client            => "serves the first person, if that's your client."
  :first_two             => "serves the first two people."
  :anyone                => "serves the first person."
  :up_to_own_client      => "serves your first client and all ahead of them."
  :anyone_and_clear_bags => "serves the first person and clears bags away."
}

pub table swap_sign(rule: SwapRule) -> Str {
  :neighbor         => "with the person just ahead."
  :two_ahead        => "with the person two places ahead."
  :nearest_stranger => "with the nearest stranger ahead."
  :nearest_opponent => "with the nearest rival client ahead."
  :bag_or_neighbor  => "to your bag if it's ahead, or else up one place."
}

pub table bag_sign(rule: BagRule) -> Str {
  :guards_place   => "by your client: no rival can take that place."
  :blocks_aisle   => "by your client: no rival can take or pass that place."
  :books_stranger => "by a stranger: no rival can take that place."
  :pins_opponent  => "by a rival client: no rival can swap up from there."
  :marks_opponent => "by a rival client: marks that place for your swap."
}

const names: List<Text> = [
  "Ada", "Ben", "Cleo", "Dev", "Eve", "Finn",
  "Gia", "Hal", "Ida", "Jo", "Kit", "Lou",
  "Max", "Nia", "Otto", "Pia", "Raj", "Sam",
  "Tess", "Uma", "Vic", "Wes", "Yan", "Zoe",
  "Abe", "Bea", "Cy", "Dot", "Eli", "Flo",
]

pub fn name_of(counter: Counter, person: Person) -> Text {
  names[Int(counter) * max_people + person.ticket]
}

pub fn name_at(line: Line, place: Size) -> Text { name_of(line.counter, line.people[place]) }

// A receipt only has a name to say whose it is.
pub proof fn no_name_is_shared() {
  claim every later in 0..names.size {
    every earlier in 0..later { names[earlier] != names[later] }
  }
}
