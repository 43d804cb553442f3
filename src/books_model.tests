// A plain model of all that the service keeps, built on the model of the matching rules. It keeps
// each report and decision, and works the rest out from those whenever it's asked.
import ./model { Paper, PaperKind }

pub data Line { order: Int, product: Int }

pub type Action = bill | collect | credit
pub data Decision { line: Line, action: Action, quantity: Int }
pub data Report { device: Int, day: Int, last_number: Int, is_final: Bool }
pub data Pair { spelling: Text, customer: Text }

// Each paper comes with its position, which stands for its device and number.
pub data Batch { device: Int, papers: List<(Int, Paper)> }

pub type Step = upload(Batch) | decide(Decision) | report(Report) | close(Int) | spell(Pair)

// A period's documents are written down as it closes, and never looked at again. `decided` is how
// many decisions had been recorded by then, and `pairs` are those that stood.
pub data Period { end_day: Int, positions: List<Int>, decided: Int, pairs: List<Pair> }

pub data Books {
  arrived: Map<Int, Paper> = Map(),
  late: Set<Int> = Set(),
  decisions: List<Decision> = [],
  awaited: Map<Line, Int> = Map(),  // The units that drivers have been sent to fetch.
  reports: List<Report> = [],
  periods: List<Period> = [],
  pairs: List<Pair> = [],
}

// A test's clock starts on this day, counting from the first of February.
pub const today = 29

// The first of January 2020.
pub const first_day = -2587

// Returns the reply's status, and its code or its counts.
pub fn Books.apply(edit self, step: Step) -> Text {
  match step {
    :upload(batch) => @upload(batch)
    :decide(decision) => @decide(decision)
    :report(report) => @report(report)
    :close(day) => @close(day)
    :spell(pair) => @spell(pair)
  }
}

// ## Uploads

pub fn number_at(position: Int) -> Int { position / 3 + 1 }

fn Books.upload(edit self, batch: Batch) -> Text {
  var after = copy @arrived, reused = List<Int>()
  for (position, paper) in batch.papers {
    if after.get_or_insert(position, paper) != paper { reused.push_unique(number_at(position)) }
  }

  if not reused.is_empty() { return "409 number_reused {reused}" }

  new = after.keys().filter(position => not @arrived.has(position))
  ahead = new.filter(position => after[position].day > today + 1).map(number_at)
  if not ahead.is_empty() { return "409 clock_ahead {ahead}" }

  behind = new.filter(position => after[position].day < first_day).map(number_at)
  if not behind.is_empty() { return "409 clock_behind {behind}" }

  filed = Books { ..copy self, arrived: copy after }
  if @refusal_of(filed, batch.device) is some(refusal) { return refusal }

  // The other papers are filed first, and then the returns that didn't count before.
  var unreturned = copy after
  unreturned.retain((position, paper) => {
    paper.kind != :goods_return
      or (@arrived.has(position) and model.order_for(@arrived, position) is not none)
  })

  for line in @awaited.keys() {
    fetched = model.outcome(unreturned, line.order, line.product).excess
      - model.outcome(after, line.order, line.product).excess
    wanted = Books { ..copy self, arrived: copy unreturned }.standing(line).to_collect
    @awaited[line] = max(wanted - fetched, 0)
  }

  for position in new {
    if @periods.any(period => after[position].day < period.end_day) { @late.add(position) }
  }

  held = new.count(position => model.order_for(after, position) is none)
  @arrived = after
  "200 stored {new.size}, repeated {batch.papers.size - new.size}, held {held}"
}

// ## Decisions

pub data Standing { billed: Int, to_collect: Int, undecided: Int, to_credit: Int }

pub fn Standing.is_settled(self) -> Bool { @to_collect + @undecided + @to_credit == 0 }

// A line exists once its order has arrived, if any of that order's papers has the product.
pub fn Books.has_line(self, line: Line) -> Bool {
  @arrived.any((position, paper) => {
    model.order_for(@arrived, position) == line.order
      and paper.kind != :cancellation
      and paper.units[line.product] > 0
  })
}

pub fn Books.lines(self) -> List<Line> {
  @arrived.keys()
    .flat_map(order => List.filled_by(model.products.size, product => Line { order, product }))
    .filter(line => @has_line(line))
}

pub fn Books.units(self, line: Line, kind: PaperKind) -> Int {
  @arrived
    .filter_map((position, paper) => {
      is_counted = paper.kind == kind and model.order_for(@arrived, position) == line.order
      if is_counted { some(paper.units[line.product]) } else { none }
    })
    .sum()
}

fn Books.total(self, line: Line, action: Action) -> Int {
  @decisions.filter(each => each.line == line and each.action == action).sum(each => each.quantity)
}

pub fn Books.standing(self, line: Line) -> Standing {
  outcome = model.outcome(@arrived, line.order, line.product)
  billed = @total(line, :bill) - @total(line, :credit)
  owed = outcome.excess - outcome.over_returned - billed
  if owed < 0 {
    return Standing { billed, to_collect: 0, undecided: 0, to_credit: -owed }
  }

  to_collect = min(@awaited.get(line) else 0, min(owed, outcome.excess))
  Standing { billed, to_collect, undecided: owed - to_collect, to_credit: 0 }
}

// It goes one unit at a time, and gives up if there's one that it can't take.
fn Books.decide(edit self, decision: Decision) -> Text {
  line = decision.line
  if not @has_line(line) { return "404" }

  excess = model.outcome(@arrived, line.order, line.product).excess
  var left = @standing(line)
  for _ in 0..decision.quantity {
    match decision.action {
      :bill if left.undecided > 0 => left.undecided -= 1
      :bill if left.to_collect > 0 => left.to_collect -= 1
      :collect if left.undecided > 0 and left.to_collect < excess => {
        left.undecided -= 1
        left.to_collect += 1
      }
      :credit if left.to_credit > 0 => {
        left.to_credit -= 1
        left.billed -= 1
      }
      :credit if left.billed > 0 => left.billed -= 1
      else => return "409 too_much"
    }
  }

  @decisions.push(decision)
  @awaited[line] = left.to_collect
  "201 {@standing(line).text()}"
}

pub fn Standing.text(self) -> Text {
  "{@billed} billed, {@to_collect} to collect, {@undecided} undecided, {@to_credit} to credit"
}

// ## Reports and closes

fn Books.numbers(self, device: Int) -> List<Int> {
  @arrived.keys().filter(position => position % 3 == device).map(number_at)
}

fn Books.reports_by(self, device: Int) -> List<Report> {
  @reports.filter(report => report.device == device).sorted_by(report => report.day)
}

pub fn Books.highest(self, device: Int) -> Int {
  (@numbers(device) + @reports_by(device).map(report => report.last_number)).max() else 0
}

pub fn Books.missing(self, device: Int) -> List<Int> {
  List.filled_by(@highest(device), i => i + 1).filter(number => not @numbers(device).has(number))
}

// The reply to a step that would bring the books to `after`, if too much is then missing.
fn Books.refusal_of(self, after: Books, device: Int) -> Text? {
  highest = after.highest(device)
  if highest == @highest(device) or highest - after.numbers(device).size <= 100_000 { return none }
  "409 too_many_missing {highest}"
}

pub fn Books.is_retired(self, device: Int) -> Bool {
  @reports_by(device).last() is some(latest)
    and latest.is_final
    and latest.last_number == @highest(device)
}

pub fn Books.needs_report(self, device: Int, day: Int) -> Bool {
  not @is_retired(device) and @reports_by(device).all(report => report.day < day)
}

pub fn Books.blockers(self, day: Int) -> List<Int> {
  [0, 1, 2].filter(device => @needs_report(device, day) or not @missing(device).is_empty())
}

fn Books.report(edit self, report: Report) -> Text {
  if report.day > today { return "409 clock_ahead" }

  reported = Books { ..copy self, reports: @reports + [report] }
  if @refusal_of(reported, report.device) is some(refusal) { return refusal }

  @reports.push(report)
  "200 missing {@missing(report.device)}"
}

fn Books.close(edit self, day: Int) -> Text {
  if @periods.any(period => day <= period.end_day) { return "409 already_closed" }
  if day > today { return "409 not_ended" }
  if not @blockers(day).is_empty() {
    return "409 blocked {@blockers(day).map(device => model.devices[device]).join(" ")}"
  }

  @periods.push(@period_until(day))
  "201 period {@periods.size}"
}

// What a close would write down now.
pub fn Books.period_until(self, day: Int) -> Period {
  positions = @arrived.keys().filter(position => {
    @arrived[position].day < day and not @periods.any(period => period.positions.has(position))
  })

  Period { end_day: day, positions, decided: @decisions.size, pairs: @pairs }
}

// ## Spellings

// It makes the change, and gives up if any name is then on both sides of the list.
fn Books.spell(edit self, pair: Pair) -> Text {
  var after = @pairs.filter(other => other.spelling != pair.spelling)
  if pair.spelling != pair.customer { after.push(pair) }
  if after.any(one => after.any(other => one.spelling == other.customer)) { return "409 chained" }

  @pairs = after.sorted_by(each => each.spelling[..])
  "200 {pair.spelling} to {pair.customer}"
}

pub fn right_name(pairs: [Pair], name: Str) -> Text {
  pairs.first_where(pair => pair.spelling == name)?.customer else name
}

pub fn Books.customer_of(self, order: Int) -> Text {
  right_name(@pairs, model.customers[order % 2])
}
