// A slow, plain model of the matching rules, with generated paperwork to try them on. It calls
// nothing of the server's, so that a slip there can't change both.
import random

pub type PaperKind = order | cancellation | delivery | goods_return

// `source` is another paper's position. `units` has a quantity, which may be 0, for each product.
pub data Paper { kind: PaperKind, source: Int, day: Int, units: [Int; 2] }

pub const products: List<Text> = ["oil", "rice"]
pub const devices: List<Text> = ["van1", "van2", "van3"]

// In code point order. An order's customer goes by its position.
pub const customers: List<Text> = ["Sol", "bodega"]

// In code point order too. A pair of spellings may also have a name that's on no order.
pub const names: List<Text> = ["Luna", "Sol", "bodega"]

pub fn id_at(position: Int) -> Text { "{devices[position % 3]}-{position / 3 + 1}" }

// The dates are few and unrelated to the sources, so there are ties and clocks that are wrong. One
// source in eight is any paper at all, or one that doesn't exist.
pub fn random_papers(edit rng: random.Rng, count: Int) -> List<Paper> {
  mix: List<PaperKind> = [
    :order,
    :cancellation,
    :delivery,
    :delivery,
    :delivery,
    :goods_return,
    :goods_return,
  ]
  kinds: List<PaperKind> =
    List.filled_by(count, i => if i < 2 { :order } else { mix[rng.below(mix.size)] })
  List.filled_by(count, i => {
    wanted: PaperKind = if kinds[i] == :goods_return { :delivery } else { :order }
    fitting = List.filled_by(count, other => other).filter(other => kinds[other] == wanted)
    is_astray = fitting.is_empty() or rng.below(8) == 0
    Paper {
      kind: kinds[i],
      source: if is_astray { rng.below(count + 2) } else { fitting[rng.below(fitting.size)] },
      day: 1 + rng.below(5),
      units: [rng.below(4), 1 + rng.below(if kinds[i] == :order { 12 } else { 6 })],
    }
  })
}

// The position of the paper's order, if all that leads to it has arrived.
pub fn order_for(arrived: Map<Int, Paper>, position: Int) -> Int? {
  paper = arrived[position]
  if paper.kind == :order { return position }

  source = try arrived.get(paper.source)
  if paper.kind != :goods_return {
    return if source.kind == :order { paper.source } else { none }
  }

  if source.kind == :delivery { order_for(arrived, paper.source) } else { none }
}

// Why a paper that has no order is held.
pub fn reason(arrived: Map<Int, Paper>, position: Int) -> Str {
  paper = arrived[position]
  source = arrived.get(paper.source) else return "source_missing"
  if paper.kind == :goods_return and source.kind == :delivery {
    "source_held"
  } else {
    "wrong_source"
  }
}

pub data Outcome { open: Int, excess: Int, over_returned: Int }

// A return waits for the day of its delivery.
fn day_of(arrived: Map<Int, Paper>, paper: Paper) -> Int {
  if paper.kind == :goods_return { max(paper.day, arrived[paper.source].day) } else { paper.day }
}

// Walks through the days, keeping what the customer has and what they've agreed to take.
pub fn outcome(arrived: Map<Int, Paper>, order: Int, product: Int) -> Outcome {
  own = arrived.filter_map((position, paper) => if order_for(arrived, position) == order {
    some(paper)
  } else {
    none
  })

  var agreed = arrived[order].units[product], stock = 0, is_canceled = false
  for day in 1..=5 {
    today = own.filter(paper => day_of(arrived, paper) == day)
    for paper in today {
      if paper.kind == :delivery { stock += paper.units[product] }
      if paper.kind == :goods_return { stock -= paper.units[product] }
    }

    if today.any(paper => paper.kind == :cancellation) { is_canceled = true }
    if is_canceled { agreed = stock.clamp(0, agreed) }
  }

  Outcome {
    open: if is_canceled { 0 } else { (agreed - stock).clamp(0, agreed) },
    excess: max(stock - agreed, 0),
    over_returned: max(-stock, 0),
  }
}

pub data Note { position: Int, delivered: Int, returned: Int, excess: Int }

// Stacks up the units that the customer kept, note by note, and lifts the excess off the top.
pub fn notes(arrived: Map<Int, Paper>, order: Int, product: Int) -> List<Note> {
  var notes = List<Note>(), stack = List<Int>()
  for position in arrived.keys().sorted_by(each => (arrived[each].day, each % 3, each)) {
    paper = arrived[position]
    if paper.kind != :delivery or paper.source != order or paper.units[product] == 0 { continue }

    returned = arrived.values()
      .filter(other => other.kind == :goods_return and other.source == position)
      .sum(other => other.units[product])
    for _ in returned..paper.units[product] { stack.push(notes.size) }
    notes.push(Note { position, delivered: paper.units[product], returned, excess: 0 })
  }

  for index in stack.last_items(outcome(arrived, order, product).excess) {
    notes[index].excess += 1
  }

  notes
}

pub fn cause(arrived: Map<Int, Paper>, order: Int, product: Int) -> Str {
  if outcome(arrived, order, product).excess == 0 { return "none" }
  if arrived[order].units[product] == 0 { return "not_ordered" }

  var uncanceled = copy arrived
  uncanceled.retain((_, paper) => paper.kind != :cancellation)
  if outcome(uncanceled, order, product).excess == 0 { return "after_cancellation" }

  kept = notes(arrived, order, product).filter(note => note.delivered > note.returned)
  if kept.all(note => note.position % 3 == kept[0].position % 3) {
    "over_delivered"
  } else {
    "double_filled"
  }
}
