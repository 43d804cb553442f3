import ./samples { delivery, goods_return, oil, order, rice }

// The rice on an order for 10.
fn stated(delivered: Int, returned: Int, net_bills: Int, earlier: Stated = Stated {}) -> Amounts? {
  var family: List<Document> = [
    order("desk-1", 1, rice(10) + oil(1)),
    delivery("van1-1", 2, "desk-1", rice(delivered)),
  ]
  if returned > 0 {
    family.push(goods_return("van1-2", 3, "van1-1", rice(returned)))
  }

  lines =
    state_order(family, Map.of_pairs([("rice", net_bills)]), Map.of_pairs([("rice", earlier)]))
  expect not lines.has("oil")
  lines.get("rice")
}

test "a line has only what the earlier statements didn't" {
  expect stated(10, 0, 0, Stated { delivered: 6, matched: 6 })
    == Amounts { delivered: 4, matched: 4, to_invoice: 4 }
  expect stated(10, 0, 0, Stated { delivered: 10, matched: 10 }) is none
}

test "a bill only counts as far as there's excess" {
  expect stated(16, 0, 4)
    == Amounts { delivered: 16, matched: 10, billed: 4, to_invoice: 14, unsettled: 2 }
  expect stated(10, 0, 6) == Amounts { delivered: 10, matched: 10, to_invoice: 10 }
  expect stated(16, 5, 4, Stated { delivered: 16, matched: 10, billed: 4 })
    == Amounts { returned: 5, billed: -3, to_invoice: -3 }
}

test "a credit only counts as far as too much came back" {
  expect stated(3, 4, 2) == Amounts { delivered: 3, returned: 4, unsettled: -1 }
  expect stated(3, 4, -5) == Amounts { delivered: 3, returned: 4, billed: -1, to_invoice: -1 }
  expect stated(3, 0, -5) == Amounts { delivered: 3, matched: 3, to_invoice: 3 }
}
