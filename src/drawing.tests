// Draws a run of uploads, decisions, reports, pairs and closes. It looks at the books as it goes,
// since steps that were drawn blindly would nearly all be refused.
import random { Rng }
import ./books_model {
  Action, Batch, Books, Decision, Line, Pair, Report, Step, first_day, number_at, today,
}
import ./statements_model
import ./model { Paper }

const papers_each = 8

// `closes` is how often a close is tried, against 16 other steps.
pub fn random_steps(seed: u64, count: Int, closes: Int = 1) -> List<Step> {
  var rng = random.new(seed), books = Books {}, steps = List<Step>()
  papers = model.random_papers(edit rng, 3 * papers_each)
  while steps.size < count {
    next: List<Step> = match rng.below(16 + closes) {
      0..=3 => [random_upload(edit rng, books, papers)]
      4..=8 => random_decisions(edit rng, books)
      9..=10 => [random_report(edit rng, books)]
      11..=13 => take_goods_back(edit rng, books, papers)
      14..=15 => [random_pair(edit rng)]
      else => try_to_close(edit rng, books, papers)
    }

    for step in next { _ = books.apply(step) }
    steps.append(next)
  }

  steps.truncate(count)
  steps
}

// A longer run, with more periods.
pub fn steps_with_many_closes(seed: u64) -> List<Step> { random_steps(seed, 77, closes: 3) }

fn batch_of(device: Int, numbers: [Int], papers: [Paper]) -> Batch {
  positions = numbers.map(number => device + 3 * (number - 1))
  Batch { device, papers: positions.map(position => (position, papers[position])) }
}

fn wild_number(edit rng: Rng) -> Int { 200_000 + rng.below(999_800_001) }

const wild_days: List<Int> = [-9900, first_day - 1, today + 2, 13_000]

// It may repeat numbers or skip some. One in eight also has a number on a paper of another date,
// one in twelve has a wild number, and one in six has wild dates on about half of its papers.
fn random_upload(edit rng: Rng, books: Books, papers: [Paper]) -> Step {
  device = rng.below(3)
  reach = min(books.highest(device) + 3, papers_each)
  var batch = batch_of(device, List.filled_by(1 + rng.below(4), _ => 1 + rng.below(reach)), papers)
  if rng.below(8) == 0 {
    (position, paper) = batch.papers[0]
    changed = (position, Paper { ..paper, day: paper.day % 5 + 1 })
    if books.arrived.has(position) { batch.papers[0] = changed } else { batch.papers.push(changed) }
  }

  if rng.below(12) == 0 {
    batch.papers.push((device + 3 * (wild_number(edit rng) - 1), papers[0]))
  }

  if rng.below(6) == 0 {
    for edit each in batch.papers {
      if rng.below(2) == 0 { each.1.day = wild_days[rng.below(wild_days.size)] }
    }
  }

  :upload(batch)
}

// Most are about a line that's unsettled or billed, and for about as much as there is to decide.
fn random_decisions(edit rng: Rng, books: Books) -> List<Step> {
  if rng.below(10) == 0 {
    line = Line { order: rng.below(4), product: rng.below(2) }
    return [:decide(Decision { line, action: Action.all[rng.below(3)], quantity: 1 })]
  }

  decidable = books.lines().filter(line => {
    not books.standing(line).is_settled() or books.standing(line).billed > 0
  })

  line = rng.choice(decidable) else return []
  now = books.standing(line)
  fitting: Action = if now.to_credit > 0 or now.is_settled() or now.billed > rng.below(6) {
    :credit
  } else if rng.below(5) < 2 {
    :bill
  } else {
    :collect
  }

  action = if rng.below(8) == 0 { Action.all[rng.below(3)] } else { fitting }
  most = if action == :credit { now.billed } else { now.undecided + now.to_collect }
  quantity = 1 + rng.below(max(most, now.to_credit) + 1)
  [:decide(Decision { line, action, quantity })]
}

// Uploads a return for an order that the office has decided something about.
fn take_goods_back(edit rng: Rng, books: Books, papers: [Paper]) -> List<Step> {
  unsent = List.filled_by(papers.size, i => i).filter(position => {
    papers[position].kind == :goods_return
      and not books.arrived.has(position)
      and books.arrived.get(papers[position].source) is some(source)
      and books.decisions.any(decision => decision.line.order == source.source)
  })

  position = rng.choice(unsent) else return []
  [:upload(batch_of(position % 3, [number_at(position)], papers))]
}

fn random_day(edit rng: Rng) -> Int {
  if rng.below(10) == 0 { today + 1 } else { 1 + rng.below(7) }
}

fn random_report(edit rng: Rng, books: Books) -> Step {
  device = rng.below(3)
  last_number = if rng.below(12) == 0 {
    wild_number(edit rng)
  } else {
    (books.highest(device) + rng.below(3) - 1).clamp(0, papers_each)
  }

  :report(Report { device, day: random_day(edit rng), last_number, is_final: rng.below(2) == 0 })
}

fn random_pair(edit rng: Rng) -> Step {
  :spell(Pair { spelling: model.names[rng.below(3)], customer: model.names[rng.below(3)] })
}

// The office asks the devices that are in the way for what it needs, and gets most of it.
fn try_to_close(edit rng: Rng, books: Books, papers: [Paper]) -> List<Step> {
  closed_until = books.periods.last()?.end_day else 1
  day = if rng.below(4) == 0 { random_day(edit rng) } else { closed_until + 1 + rng.below(2) }
  var steps = List<Step>()
  for device in books.blockers(day) {
    if books.needs_report(device, day) and rng.below(10) > 0 {
      steps.push(:report(Report {
        device,
        day,
        last_number: books.highest(device),
        is_final: false,
      }))
    }

    if not books.missing(device).is_empty() and rng.below(10) > 0 {
      steps.push(:upload(batch_of(device, books.missing(device), papers)))
    }
  }

  steps + [:close(day)]
}

// The cases that a step has brought about, beyond what its reply says.
fn events(before: Books, step: Step, after: Books) -> List<Text> {
  var events = List<Text>()
  if after.decisions.size > before.decisions.size and step is :decide(decision) {
    events.push(decision.action.name)
    if decision.action == :credit and decision.quantity > before.standing(decision.line).to_credit {
      is_collecting = after.standing(decision.line).to_collect > 0
      events.push(if is_collecting { "taken back beside a collection" } else { "taken back alone" })
    }
  }

  if after.periods.size > before.periods.size and after.periods.last() is some(period) {
    if period.positions.any(position => after.late.has(position)) {
      events.push("late paper closed")
    }

    if [0, 1, 2].any(device => after.is_retired(device)) {
      events.push("closed with a retired device")
    }
  }

  if [0, 1, 2].any(device => before.is_retired(device) and not after.is_retired(device)) {
    events.push(if step is :upload(_) { "back by a number" } else { "back by a report" })
  }

  if after.pairs.size < before.pairs.size { events.push("pair removed") }
  if after.pairs != before.pairs and before.periods.any(period => not period.pairs.is_empty()) {
    events.push("pairs changed after a close")
  }

  for line in before.lines() {
    (was, now) = (before.standing(line), after.standing(line))
    if step is :upload(_) and now.to_collect < was.to_collect { events.push("collected") }
    if was.billed > 0 and now.to_credit > was.to_credit { events.push("billed too much") }
    events.push(model.cause(after.arrived, line.order, line.product))
  }

  events
}

test "twenty drawn runs reach every refusal, and each case that's hard to come by" {
  var reached = List<Text>()
  for seed in 0..20 {
    var books = Books {}
    for step in random_steps(u64(seed), 45) {
      before = copy books
      reached.push(books.apply(step))
      reached.append(events(before, step, books))
    }
  }

  wanted = [
    "404",
    "409 number_reused",
    "409 too_many_missing",
    "409 too_much",
    "409 clock_ahead",
    "409 clock_ahead [",
    "409 clock_behind",
    "409 already_closed",
    "409 not_ended",
    "409 blocked",
    "409 chained",
    "201 period 3",
    "pair removed",
    "pairs changed after a close",
    "bill",
    "collect",
    "credit",
    "collected",
    "taken back alone",
    "taken back beside a collection",
    "billed too much",
    "late paper closed",
    "closed with a retired device",
    "back by a number",
    "back by a report",
    "not_ordered",
    "after_cancellation",
    "double_filled",
    "over_delivered",
  ]
  expect wanted.filter(each => not reached.any(text => text.starts_with(each))) == []
}

test "twenty runs with many closes reach each case of a statement that's hard to come by" {
  var stated = List<Text>()
  for seed in 0..20 {
    var books = Books {}
    for step in steps_with_many_closes(u64(seed)) { _ = books.apply(step) }
    for i in 0..books.periods.size {
      (before, now) = (books.periods[..i], books.periods[..i + 1])
      stated += statements_model.statement(books, now)
      if statements_model.waiting(books, before)
          .any(id => not statements_model.waiting(books, now).has(id)) {
        stated.push("counted after waiting")
      }
    }
  }

  wanted = [
    "matched -",
    "billed 1",
    "billed -",
    "unsettled -",
    "; ",
    "counted after waiting",
    "Luna",
  ]
  expect wanted.filter(each => not stated.any(text => text.contains(each))) == []
}
