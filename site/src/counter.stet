// The five counters, and the rules that each of them follows.

// Who is served when a side advances the line.
pub type AdvanceRule = own_client | first_two | anyone | up_to_own_client | anyone_and_clear_bags

// Whom a client trades places with, at the cost of one excuse.
pub type SwapRule = neighbor | two_ahead | nearest_stranger | nearest_opponent | bag_or_neighbor

// What a bag does, which also decides beside whom it may be left.
pub type BagRule = guards_place | blocks_aisle | books_stranger | pins_opponent | marks_opponent

pub table Counter | advance: AdvanceRule   | swap: SwapRule    | bag: BagRule {
  bakery          | :own_client            | :neighbor         | :guards_place
  post_office     | :first_two             | :two_ahead        | :blocks_aisle
  pharmacy        | :anyone                | :nearest_stranger | :books_stranger
  box_office      | :up_to_own_client      | :nearest_opponent | :pins_opponent
  station         | :anyone_and_clear_bags | :bag_or_neighbor  | :marks_opponent
}
