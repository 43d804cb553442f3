import ./samples { cancellation, delivery, goods_return, oil, order, rice }

// Describes the excess of a product, on an order for 10 of rice with these other documents.
fn explained(product: Str, others: List<Document>) -> Text {
  family = documents.oldest_first([order("desk-1", 1, rice(10))] + others)
  lines = matching.match_order(family)
  shares = share_out(family, lines)[product]
  why = cause(lines[product], shares)?.name else "none"
  "{why}: {shares.map(share => "{share.delivery}={share.excess}").join(" ")}"
}

test "the latest deliveries carry the excess, and a tie goes by id" {
  expect explained("rice", [
    delivery("van3-1", 4, "desk-1", rice(2)),
    delivery("van2-1", 2, "desk-1", rice(3) + rice(4)),
    delivery("van1-1", 2, "desk-1", rice(8)),
  ]) == "double_filled: van1-1=0 van2-1=5 van3-1=2"
}

test "a delivery that came back carries no excess, and doesn't make a line double filled" {
  expect explained("rice", [
    delivery("van1-1", 2, "desk-1", rice(12)),
    delivery("van2-1", 3, "desk-1", rice(5)),
    goods_return("van2-2", 4, "van2-1", rice(5)),
  ]) == "over_delivered: van1-1=2 van2-1=0"
}

test "two drivers who share an order between them cause no excess" {
  both = [delivery("van1-1", 2, "desk-1", rice(5)), delivery("van2-1", 4, "desk-1", rice(5))]
  expect explained("rice", both) == "none: van1-1=0 van2-1=0"
  expect explained("rice", both + [cancellation("desk-2", 3, "desk-1")])
    == "after_cancellation: van1-1=0 van2-1=5"
}

test "a product that isn't on the order is told apart" {
  expect explained("oil", [delivery("van1-1", 2, "desk-1", oil(3))]) == "not_ordered: van1-1=3"
}

test "a late delivery that came back leaves no excess, even if the return's clock was slow" {
  expect explained("rice", [
    delivery("van1-1", 2, "desk-1", rice(6)),
    cancellation("desk-2", 4, "desk-1"),
    delivery("van2-1", 5, "desk-1", rice(4)),
    goods_return("van3-1", 3, "van2-1", rice(4)),
  ]) == "none: van1-1=0 van2-1=0"
}
