import ./samples { cancellation, delivery, goods_return, oil, order, rice }

// The rice that's matched, in excess and open, on an order for 10 with these other documents.
fn rice_after(others: List<Document>) -> (Int, Int, Int) {
  figures = match_order([order("desk-1", 1, rice(10))] + others)["rice"]
  (figures.matched, figures.excess, figures.open)
}

fn delivered(day: Int, quantity: Int) -> Document {
  delivery("van1-{day}", day, "desk-1", rice(quantity))
}

fn returned(day: Int, quantity: Int) -> Document {
  goods_return("van2-{day}", day, "van1-2", rice(quantity))
}

fn canceled(day: Int) -> Document { cancellation("desk-{day}", day, "desk-1") }

test "deliveries fill an order, and the rest is excess" {
  expect rice_after([]) == (0, 0, 10)
  expect rice_after([delivered(2, 4), delivered(3, 6)]) == (10, 0, 0)
  expect rice_after([delivered(2, 10), delivered(3, 7)]) == (10, 7, 0)
}

test "a return comes off the excess first, and then reopens the order" {
  expect rice_after([delivered(2, 10), delivered(3, 7), returned(4, 5)]) == (10, 2, 0)
  expect rice_after([delivered(2, 10), delivered(3, 7), returned(4, 9)]) == (8, 0, 2)
}

test "only what's delivered after a cancellation is excess" {
  expect rice_after([canceled(3), delivered(2, 4)]) == (4, 0, 0)
  expect rice_after([canceled(3), delivered(3, 4)]) == (4, 0, 0)
  expect rice_after([canceled(3), delivered(2, 4), delivered(4, 5)]) == (4, 5, 0)
  expect rice_after([canceled(9), delivered(4, 5), canceled(3)]) == (0, 5, 0)
}

test "a canceled order stays closed, whatever comes back" {
  expect rice_after([delivered(2, 10), canceled(3), returned(4, 3)]) == (7, 0, 0)
  expect rice_after([delivered(2, 10), returned(3, 10), canceled(4), delivered(5, 10)])
    == (0, 10, 0)
}

test "a canceled order shrinks to the least that was held, however the goods come and go" {
  start = [delivered(2, 8), canceled(3)]
  expect rice_after(start + [returned(4, 3), delivered(5, 4), returned(6, 6), delivered(7, 9)])
    == (3, 9, 0)
  expect rice_after(start + [returned(3, 3), delivered(4, 3)]) == (5, 3, 0)
  expect rice_after(start + [returned(4, 9), delivered(5, 3)]) == (0, 2, 0)
  expect rice_after(start + [delivered(1, 7), returned(4, 4), delivered(5, 1)]) == (10, 2, 0)
}

test "a product that wasn't ordered is all excess, and repeated lines add up" {
  lines = match_order([
    order("desk-1", 1, rice(4) + rice(6)),
    delivery("van1-1", 2, "desk-1", oil(1) + rice(3) + oil(2)),
  ])
  expect lines["rice"].open == 7 and lines["oil"].excess == 3
}

test "returning more than was delivered opens no more than was ordered" {
  figures = match_order([order("desk-1", 1, rice(10)), delivered(2, 4), returned(3, 6)])["rice"]
  expect figures.open == 10 and figures.over_returned == 2
}
