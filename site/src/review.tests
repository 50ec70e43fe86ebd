import ./notation { line_of }

test "receipts follow clients to their new places, and leave out strangers and those who wait" {
  start = Game([line_of(:bakery, "9R 5s 2Y!"), line_of(:pharmacy, "8Y 1R!")], :you)
  expect receipts(start, "Gus").is_empty()
  game = start.after(:act(0, :swap(2))) else panic("that swap is allowed")
  expect receipts(game, "Gus") == [
    Receipt { client: "Ada", counter: "Bakery", paid_to: "Gus", tip: 9 },
    Receipt { client: "Cleo", counter: "Bakery", paid_to: "You", tip: 5 },
  ]
}
