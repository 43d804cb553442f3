import ./documents { Document }
import ./samples { delivery, goods_return, order, rice }

// The figures of an order for 10.
fn line(delivered: Int, returned: Int = 0) -> Figures {
  var family: List<Document> = [
    order("desk-1", 1, rice(10)),
    delivery("van1-1", 2, "desk-1", rice(delivered)),
  ]
  if returned > 0 {
    family.push(goods_return("van1-2", 3, "van1-1", rice(returned)))
  }

  matching.match_order(family)["rice"]
}

fn after(figures: Figures, steps: List<(Action, Quantity)>) -> Decided {
  var decided = Decided { billed: 0, collect_until: 0 }
  for (action, quantity) in steps {
    decided = decide(figures, decided, action, quantity) else panic("the test's step is allowed")
  }

  decided
}

test "a collection is done by the returns that come after it" {
  decided = after(line(17, 2), [(:bill, 1), (:collect, 3)])
  expect standing(line(17, 2), decided)
    == Standing { billed: 1, to_collect: 3, undecided: 1, to_credit: 0 }
  expect standing(line(17, 4), decided)
    == Standing { billed: 1, to_collect: 1, undecided: 1, to_credit: 0 }
  expect standing(line(17, 6), decided)
    == Standing { billed: 1, to_collect: 0, undecided: 0, to_credit: 0 }
}

test "a bill takes undecided goods first, and calls off the collection of any others" {
  decided = after(line(15), [(:collect, 3), (:bill, 4)])
  expect standing(line(15), decided).to_collect == 1
  expect standing(line(19), decided)
    == Standing { billed: 4, to_collect: 1, undecided: 4, to_credit: 0 }
}

test "billed goods that come back are to be credited, and can't be collected" {
  decided = after(line(15), [(:bill, 5)])
  expect decide(line(15), decided, each(Action.bill, Action.collect), 1) is none
  expect standing(line(15, 2), decided).to_credit == 2
  expect decide(line(15, 2), decided, :credit, 2)?.billed == 3
}

test "a credit for too large a return is billed back if its delivery turns up" {
  decided = after(line(4, 6), [(:credit, 2)])
  expect standing(line(4, 6), decided).to_credit == 0
  expect limit(line(10, 6), decided, :bill) == 2 and limit(line(10, 6), decided, :collect) == 0
}
