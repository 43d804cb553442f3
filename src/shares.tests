import random
import ./samples { cancellation, delivery, goods_return, oil, order, rice }

// Describes the excess of a product, on an order for 10 of rice with these other documents.
fn explained(product: Str, others: List<Document>) -> Text {
  family = documents.oldest_first([order("desk-1", 1, rice(10))] + others)
  lines = matching.match_order(family)
  shares = share_out(family, lines)[product]
  why = cause(lines[product], shares)?.name else "none"
  "{why}: {shares.map(share => "{share.delivery}={share.excess}").join(" ")}"
}

test "the latest deliveries carry the excess, and a tie goes by id" {
  expect explained("rice", [
    delivery("van3-1", 4, "desk-1", rice(2)),
    delivery("van2-1", 2, "desk-1", rice(3) + rice(4)),
    delivery("van1-1", 2, "desk-1", rice(8)),
  ]) == "double_filled: van1-1=0 van2-1=5 van3-1=2"
}

test "a delivery that came back carries no excess, and doesn't make a line double filled" {
  expect explained("rice", [
    delivery("van1-1", 2, "desk-1", rice(12)),
    delivery("van2-1", 3, "desk-1", rice(5)),
    goods_return("van2-2", 4, "van2-1", rice(5)),
  ]) == "over_delivered: van1-1=2 van2-1=0"
}

test "two drivers who share an order between them cause no excess" {
  both = [delivery("van1-1", 2, "desk-1", rice(5)), delivery("van2-1", 4, "desk-1", rice(5))]
  expect explained("rice", both) == "none: van1-1=0 van2-1=0"
  expect explained("rice", both + [cancellation("desk-2", 3, "desk-1")])
    == "after_cancellation: van1-1=0 van2-1=5"
}

test "a product that isn't on the order is told apart" {
  expect explained("oil", [delivery("van1-1", 2, "desk-1", oil(3))]) == "not_ordered: van1-1=3"
}

test "a late delivery that came back leaves no excess, even if the return's clock was slow" {
  expect explained("rice", [
    delivery("van1-1", 2, "desk-1", rice(6)),
    cancellation("desk-2", 4, "desk-1"),
    delivery("van2-1", 5, "desk-1", rice(4)),
    goods_return("van3-1", 3, "van2-1", rice(4)),
  ]) == "none: van1-1=0 van2-1=0"
}

// An order for 10, its cancellation, and deliveries and returns whose dates are unrelated.
fn random_canceled_family(edit rng: random.Rng) -> List<Document> {
  var family: List<Document> = [
    order("desk-1", 1, rice(10)),
    cancellation("desk-2", 1 + rng.below(5), "desk-1"),
  ]
  notes = 1 + rng.below(3)
  for number in 1..=notes {
    family.push(delivery("van1-{number}", 1 + rng.below(5), "desk-1", rice(1 + rng.below(8))))
  }

  for number in 1..=rng.below(4) {
    source = "van1-{1 + rng.below(notes)}"
    family.push(goods_return("van2-{number}", 1 + rng.below(5), source, rice(1 + rng.below(6))))
  }

  documents.oldest_first(family)
}

test "a cancellation never puts excess on a note that was signed before it" (seed: u64) {
  var rng = random.new(seed)
  family = random_canceled_family(edit rng)
  canceled_at = matching.cancellation_date(family) else panic("it has a cancellation")
  lines = matching.match_order(family)
  early = share_out(family, lines)["rice"].filter(share => share.at <= canceled_at)

  // They carry only what's over the order itself, of what the customer kept from them.
  kept = early.sum(share => max(share.delivered - share.returned, 0))
  expect early.sum(share => share.excess) <= max(kept - 10, 0)
}
