// The lines that a day can open with. They were picked from thousands of random ones, for having
// follow-ups and a range of urgencies. Each may be dealt with the sides exchanged. Changing,
// adding or reordering them would make old saves replay as other games.
import ./counter { Counter }

// The urgency that a line starts with, in coins.
pub table Pace | least: Int | most: Int {
  calm         | 2          | 3
  busy         | 3          | 5
  fierce       | 5          | 8
}

pub table openings_at(counter: Counter, pace: Pace) -> List<Text> {
  :bakery      | :calm   => ["13R 11Y! 10Y 9s 8R! 2Y!", "13Y 7s 5R!! 4Y!! 3s", "11Y 9R! 8s 7R! 4Y! 2s"]
  :bakery      | :busy   => ["12s 6Y! 5R!! 4Y 1R!", "13s 9Y! 8R!! 7Y 5R! 1Y", "12Y 8R!! 7s 6R! 1Y!"]
  :bakery      | :fierce => ["15Y 9R!! 8s 7s 5R! 1Y!", "14Y 8R! 6Y 3R!! 2s"]
  :post_office | :calm   => ["10Y 7s 5s 3R 2R!! 1Y!", "11Y 9s 6R! 5R 3s 1Y!!", "12Y 6R!! 5s 4R 3R!! 1Y!"]
  :post_office | :busy   => ["13Y 11R!! 7s 4Y! 3R!! 2s", "15Y 9R! 5s 3Y! 1R!!", "15s 11s 10Y! 9R!! 3R!"]
  :post_office | :fierce => ["15R 10Y 8Y!! 4R! 2R!", "15s 8s 7R! 3R!! 1Y!"]
  :pharmacy    | :calm   => ["15s 10s 7Y!! 5R 3R!", "13s 10s 5R!! 4R 2Y!! 1Y", "12s 7Y! 6s 5R 1R!!"]
  :pharmacy    | :busy   => ["15s 9R! 8s 4Y 3R 2Y!!", "15s 9Y! 7s 4R! 3R! 1Y", "15s 9R!! 7s 5R 2Y 1Y!!"]
  :pharmacy    | :fierce => ["13s 11s 5Y! 2R! 1Y!", "15s 11s 4R!! 2Y! 1s"]
  :box_office  | :calm   => ["15R 11s 10Y! 8R 6R 2Y!!", "12R 6Y 4R! 3Y!! 2Y", "12Y 8s 7R 5Y! 4R!! 1Y"]
  :box_office  | :busy   => ["15R 11s 8Y 5R! 4Y!! 2s", "15Y 10Y 8R!! 7R 4s 3Y!", "11R 8Y! 5Y! 2R 1R!"]
  :box_office  | :fierce => ["13Y 7s 6R 4R!! 2Y!!", "8R 6s 5s 4Y 2Y!! 1R!!"]
  :station     | :calm   => ["13s 8R! 5s 3s 2Y!! 1s", "13s 11R! 10Y 4s 3Y!!", "10R 8s 5Y! 4R!! 1Y"]
  :station     | :busy   => ["15s 10R! 8s 6s 3s 1Y!!", "15Y 11s 6R! 3Y!! 1s", "15s 11R! 8Y 4R 2Y!! 1R"]
  :station     | :fierce => ["14Y 9R! 8R! 7s 2Y!", "15R 9Y!! 8Y 7Y 2R 1R!"]
}
