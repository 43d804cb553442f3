// How far a device has reported, and which of its numbers are missing.
import json { Json }
import sql { Row }
import ./ids { Number, max_number }

// A device's highest number, or 0 before its first.
pub type Count = Int where 0 <= it <= max_number

pub data Progress is Row {
  reported_at: Moment? = none,  // The date of its latest report, but never after that arrived.
  latest_date: Moment? = none,  // That date by the device's own clock, which may be a little fast.
  is_retired: Bool = false,     // That report was final, and no higher number has turned up.
  last_number: Count = 0,       // The highest that it has uploaded or reported.
  complete_through: Count = 0,  // All the numbers up to this one have arrived.
}

pub Progress is Json { skip latest_date }

// "By my clock it's `at`, and I've used no number above `last_number`." A final report adds "and I
// never will".
pub data Report is Json { at: Moment, last_number: Count, is_final: Bool = false }

// A device whose clock is further ahead than this is told so.
pub const max_clock_lead = 5m

fn Progress.note_number(edit self, number: Count) {
  if number > @last_number {
    @last_number = number
    @is_retired = false
  }
}

// Moves `latest` up to `at`. Returns false if it's already later.
fn advance(edit latest: Moment?, at: Moment) -> Bool {
  if latest is some(before) and at < before { return false }
  latest = at
  true
}

// A report can be placed among the others by its own date, or by the time that it counts for.
spec fn is_newest(progress: Progress, report: Report, now: Moment) -> Bool {
  report.at >= (progress.latest_date else report.at)
    and min(report.at, now) >= (progress.reported_at else min(report.at, now))
}

spec fn is_overtaken(progress: Progress, report: Report, now: Moment) -> Bool {
  progress.latest_date is some(date)
    and report.at < date
    and progress.reported_at is some(at)
    and min(report.at, now) < at
}

// Returns false, and changes nothing, if the report's date is too far in the future.
pub fn Progress.note_report(edit self, report: Report, now: Moment) -> Bool {
  claim result == (report.at <= now + max_clock_lead)
  claim result or self == old self
  claim @complete_through == old @complete_through

  // No report can make a missing number be forgotten.
  claim if result { @last_number == max(old @last_number, report.last_number) }

  // Nor is a report ignored, or undone by an older one.
  claim if result { @reported_at is some(at) and at >= min(report.at, now) }
  claim if old @reported_at is some(before) { @reported_at is some(at) and at >= before }

  // A device never counts as having reported for a time that it didn't name, or that's yet to come.
  claim @reported_at == old @reported_at
    or (@reported_at is some(at) and at <= report.at and at <= now)
  claim if result {
    @latest_date == max(report.at, old @latest_date else report.at)
  }

  // A device is only retired by a final report that has its highest number, and that no other is
  // known to have followed. Such a report always retires it.
  claim if result and is_newest(old self, report, now) {
    @is_retired == (report.is_final and report.last_number >= old @last_number)
  }

  claim if not is_newest(old self, report, now) and @is_retired {
    old @is_retired and @last_number == old @last_number
  }

  // It's back in use after an ordinary report, unless that's older by both clocks.
  claim if result and not report.is_final and not is_overtaken(old self, report, now) {
    not @is_retired
  }

  // One that is older, and has no higher number, changes nothing.
  claim if is_overtaken(old self, report, now) and report.last_number <= old @last_number {
    self == old self
  }

  if report.at > now + max_clock_lead { return false }

  @note_number(report.last_number)
  at = min(report.at, now)
  (counts_as_latest, is_dated_latest) =
    (advance(edit @reported_at, at), advance(edit @latest_date, report.at))

  // Where the clocks disagree on which report came last, it's safer to keep waiting for the device.
  if report.is_final and report.last_number == @last_number {
    if counts_as_latest and is_dated_latest { @is_retired = true }
  } else if counts_as_latest or is_dated_latest {
    @is_retired = false
  }

  true
}

// `arrived` has each number above `complete_through` that has been uploaded.
pub fn Progress.note_arrivals(edit self, arrived: Set<Number>) {
  claim @complete_through >= old @complete_through and @last_number >= old @last_number
  claim every number: Number {
    if old @complete_through < number <= @complete_through { arrived.has(number) }
  }

  claim @reported_at == old @reported_at and @latest_date == old @latest_date
  claim every number in arrived { number <= @last_number and number != @complete_through + 1 }

  // The device is never asked for a number above all that it has named.
  claim @last_number == old @last_number or any number in arrived { number == @last_number }

  // A higher number puts a retired device back in use, and its backlog doesn't.
  claim @is_retired == (old @is_retired and @last_number == old @last_number)

  for number in arrived { @note_number(number) }
  while Number.of(@complete_through + 1) is some(next) and arrived.has(next) {
    @complete_through = next
  }
}

// More than this would take a device too long to fill with voids, while no period could close.
pub const max_missing = 100_000

// Whether the device's highest number may become `number`. `arrived` is as for `note_arrivals`.
pub fn Progress.allows_highest(self, number: Count, arrived: Set<Number>) -> Bool {
  number <= @last_number or number - @complete_through - arrived.size <= max_missing
}

// The numbers from `from` to `to`, including both.
pub data Gap is Json { from: Int, to: Int }

// `arrived` is as for `note_arrivals`.
pub fn Progress.gaps(self, arrived: Set<Number>) -> List<Gap> {
  require arrived.all(number => @complete_through < number <= @last_number)

  // The device is asked for each number that's missing, and for no other.
  claim every number: Number {
    result.any(gap => gap.from <= number <= gap.to)
      == (@complete_through < number <= @last_number and not arrived.has(number))
  }

  var gaps = List<Gap>(), next = @complete_through + 1
  numbers = arrived.keys().sorted()
  for i, number in numbers {
    invariant next == 1 + if i == 0 { @complete_through } else { numbers[i - 1] }
    invariant every each: Number {
      gaps.any(gap => gap.from <= each <= gap.to)
        == (@complete_through < each < next and not arrived.has(each))
    }

    if number > next { gaps.push(Gap { from: next, to: number - 1 }) }
    next = number + 1
  }

  if next <= @last_number { gaps.push(Gap { from: next, to: @last_number }) }
  gaps
}

// A period doesn't include the instant at which it ends, so a report of that instant covers it.
pub fn Progress.has_reported_past(self, end: Moment) -> Bool {
  @is_retired or (@reported_at is some(at) and at >= end)
}

pub fn Progress.blocks_close(self, end: Moment) -> Bool {
  not @has_reported_past(end) or @complete_through < @last_number
}
