import ./sample_reports { report_of, seen, withdrawn }

// The viewing begins an hour in, and the report is due two hours in.
fn after(elapsed: Duration, reports: [Report], verdicts: [Verdict?] = []) -> Status {
  start = Moment.epoch()
  judged = List.filled_by(reports.size, i => Judged {
    report: reports[i],
    verdict: verdicts.get(i) else none,
  })

  of_site(judged, start + 1h, start + 2h, start + elapsed)
}

test "silence goes from still to come to overdue, and stays there" {
  expect after(1h - 1ms, []) is :to_come
  expect after(1h, []) is :watching
  expect after(2h - 1ms, []) is :watching
  expect after(each(2h, 87_600h), []) is :overdue
}

test "a withdrawn report is silence" {
  expect after(3h, [withdrawn(report_of(each(seen, :clear, :cloud)))]) is :overdue
  expect after(3h, [withdrawn(report_of(each(seen, :cloud))), report_of(:clear)]) is :clear
}

test "when a site's observers disagree, a sighting comes first and then cloud" {
  (sighting, clear, cloud) = (report_of(seen), report_of(:clear), report_of(:cloud))
  expect after(3h, [copy clear, copy cloud]) is :cloud
  expect after(3h, [copy cloud, copy clear]) is :cloud
  expect after(3h, [clear, sighting, cloud]) is :sighting
}

test "a site goes by the verdicts on its standing sightings" {
  (first, second, expected): (Verdict?, Verdict?, Status) = each(
    (none, none, :sighting),
    (none, :not_visible, :sighting),
    (none, :accepted, :accepted),
    (:did_not_fit, :accepted, :accepted),
    (:not_corroborated, :witness_not_reached, :not_accepted),
  )
  reports = [report_of(seen), report_of(seen), withdrawn(report_of(seen)), report_of(:clear)]
  taken_back: Verdict? = each(none, :accepted, :not_visible)
  expect after(3h, reports, [first, second, taken_back]) == expected
  expect after(3h, reports, [second, first, taken_back]) == expected
}
