import ./samples { on_day }

type SmallNumber = Int where 1 <= it <= 12

test "the gaps are exactly the numbers that haven't arrived" (
  uploads: List<SmallNumber>,
  reported: SmallNumber,
) {
  var progress = Progress {}, stored = List<Number>()
  expect progress.note_report(Report { at: on_day(1), last_number: reported }, on_day(1))
  for upload in uploads {
    stored.push(upload)
    progress.note_arrivals(Set.of(stored.filter(number => number > progress.complete_through)))

    gaps = progress.gaps(Set.of(stored.filter(number => number > progress.complete_through)))
    highest = max(reported, stored.max() else 0)
    for number in 0..=13 {
      is_missing = 1 <= number <= highest and not stored.any(each => each == number)
      expect gaps.count(gap => gap.from <= number <= gap.to) == if is_missing { 1 } else { 0 }
    }

    expect gaps.is_empty() == (progress.complete_through == progress.last_number)
  }
}

fn after_reports(reports: [Report]) -> Progress {
  var progress = Progress {}
  for report in reports { expect progress.note_report(report, on_day(20)) }
  progress
}

test "an old report that arrives late takes nothing back" {
  (early, late) =
    (Report { at: on_day(1), last_number: 2 }, Report { at: on_day(5), last_number: 7 })
  expect after_reports([late, early])
    == Progress { reported_at: on_day(5), latest_date: on_day(5), last_number: 7 }
}

test "a clock that's a little fast counts only up to now, and one that's far ahead is refused" {
  expect after_reports([Report { at: on_day(20) + 5m, last_number: 0 }]).reported_at == on_day(20)
  var progress = Progress {}
  expect not progress.note_report(Report { at: on_day(20) + 6m, last_number: 1 }, on_day(20))
}

test "a device is retired by a final report, until it shows that it's in use" {
  last = Report { at: on_day(5), last_number: 3, is_final: true }
  expect after_reports([last, Report { at: on_day(4), last_number: 3 }]).is_retired
  expect not after_reports([last, Report { at: on_day(6), last_number: 3 }]).is_retired
  expect not after_reports([Report { at: on_day(4), last_number: 4 }, last]).is_retired

  var progress = after_reports([last])
  progress.note_arrivals(Set.of([Number(3)]))
  expect progress.is_retired
  progress.note_arrivals(Set.of([Number(3), Number(4)]))
  expect not progress.is_retired
}

test "a final report that's sent again doesn't undo a later one, though the clock is fast" {
  (start, lead) = (on_day(5), 4m)
  final = Report { at: start + lead, last_number: 3, is_final: true }
  var progress = Progress {}
  expect progress.note_report(final, start) and progress.is_retired
  expect progress.note_report(Report { at: start + 1m + lead, last_number: 3 }, start + 1m)
  expect progress.note_report(final, start + each(2m, 48h)) and not progress.is_retired
}

test "a later report ends a retirement, even if it reaches a server whose clock is behind" {
  var progress = Progress {}
  final = Report { at: on_day(5), last_number: 3, is_final: true }
  expect progress.note_report(final, on_day(5))
  expect progress.note_report(Report { at: on_day(5) + 1s, last_number: 3 }, on_day(5) - 1s)
  expect not progress.is_retired
}

test "a report ends a retirement, even if the device's clock was put right in between" {
  var progress = Progress {}
  final = Report { at: on_day(5) + 4m, last_number: 3, is_final: true }
  expect progress.note_report(final, on_day(5))
  expect progress.note_report(Report { at: on_day(5) + 1m, last_number: 3 }, on_day(5) + 1m)
  expect not progress.is_retired
}
