// These tests break each rule on purpose. The mutations never do, so nothing else would notice if
// one were weakened or removed. Each names the rule, so that another can't refuse in its place.
import ../share/site_status { Status }
import ./committee { days_later, tonight }
import ./records { AnnouncedSite, Answer, EarlierReview, Finding, Ruling, SiteName, Withdrawal }
import ./sample_reports { report_of, seen, withdrawn }

const ramadan = Evening { month: :ramadan, year: 1448, grace_minutes: 15 }

// It's 19:00. Omar and Zaid are at site 1, where Omar has seen the crescent. Site 2 is looking too,
// and site 3 hasn't begun.
fn sample_state() -> State {
  var sample = State {}
  for id in 1..=3 {
    sample.sites.insert(id, Site { name: "Site {id}", zone: "UTC" })
  }

  sample.evenings.insert(tonight, Evening { month: :shawwal, year: 1448, grace_minutes: 15 })
  for name in ["Omar", "Zaid", "Maryam", "Idris", "Deputy"] {
    sample.names.insert(name.lower_ascii(), name)
  }

  for id in ["omar", "zaid"] { sample.postings.insert(id, 1) }
  for id in 1..=3 { sample.viewings.insert((tonight, id), from_hour(17 + id)) }
  put_report(edit sample, 1, 1, report_of(seen))
  sample
}

fn at_hour(hour: Int) -> Moment { tonight.start_of_day() + 1h * hour }

fn from_hour(hour: Int) -> Viewing {
  (starts_at, ends_at) = (at_hour(hour), at_hour(hour + 1))
  Viewing {
    starts: time.time_of_day(starts_at),
    ends: time.time_of_day(ends_at),
    starts_at,
    ends_at,
  }
}

fn put_report(edit db: State, site_id: SiteId, number: Int, report: Report) {
  db.reports.put((tonight, site_id, number), Private("{site_id}", report))
}

// A report as this person would send it now.
fn sent_by(name: UserName, finding: Finding = :cloud) -> Report {
  Report { ..report_of(finding, by: name.lower_ascii()), witness: name, received_at: at_hour(19) }
}

fn relayed(report: Report) -> Report { Report { ..report, witness: "Ali", is_relayed: true } }

// Returns the name of the first rule that the edit breaks, or none if it's allowed.
fn broken_by(user_id: Str, role: Role, make_edit: fn(edit State)) -> Text? {
  broken_from(sample_state(), user_id, role, make_edit)
}

fn broken_from(before: State, user_id: Str, role: Role, make_edit: fn(edit State)) -> Text? {
  var after = copy before, tx = saved_state.fake_tx(user_id, at_hour(19), role.rank())
  make_edit(edit after)
  saved_state.run_rules(before, after, edit tx)
  tx.broken_rule.map(broken => "{broken.text()}")
}

test "only the committee can set someone else's name" {
  rule = "only the committee can set someone else's name"
  expect broken_by("omar", :observer, db => db.names.put("omar", "Umar")) is none
  expect broken_by("zaid", :observer, db => db.names.put("omar", "Umar")) == rule
  expect broken_by("maryam", :member, db => db.names.put("omar", "Umar")) is none
}

test "nobody takes a name that's in use" {
  rule = "nobody takes a name that's in use"
  expect broken_by("zaid", :observer, db => db.names.put("zaid", "ZAID")) is none
  expect broken_by("zaid", :observer, db => db.names.put("zaid", " omar")) == rule
  expect broken_by("idris", :chair, db => db.names.put("ann", "Omar")) == rule
}

test "only the committee makes plans" {
  role = each(Role.observer, Role.member)
  expected: Text? = if role is :member { none } else { "only the committee makes plans" }
  site = Site { name: "Fez", zone: "UTC" }
  expect broken_by("ann", role, db => db.sites.put(each(1, 2), site)) == expected
  expect broken_by("ann", role, db => db.postings.put("ann", 1)) == expected
  expect broken_by("ann", role, db => db.evenings.put(days_later(1), ramadan)) == expected
  expect broken_by("ann", role, db => db.viewings.put((tonight, 2), from_hour(17))) == expected
}

test "a report is in its sender's name, and for their site" {
  rule = "a report is in its sender's name, and for their site"
  zaids = sent_by("Zaid")
  expect broken_by("zaid", :observer, db => put_report(edit db, 1, 2, zaids)) is none
  expect broken_by("omar", :observer, db => put_report(edit db, 1, 2, zaids)) == rule
  expect broken_by("zaid", :observer, db => put_report(edit db, 2, 1, zaids)) == rule
  expect broken_by("zaid", :observer, db => put_report(edit db, 1, 2, relayed(zaids))) == rule
}

test "an observer's report has their own name and address" {
  forged = each(
    Report { ..sent_by("Zaid"), witness: "Omar" },
    Report { ..sent_by("Zaid"), witness_email: "omar@example.com" },
    Report { ..relayed(sent_by("Zaid")), witness_email: "ali@example.com" },
  )
  expect broken_by("zaid", :member, db => put_report(edit db, 1, 2, forged))
    == "an observer's report has their own name and address"
}

test "a new report stands, and says when it came" {
  forged = each(
    Report { ..sent_by("Zaid"), received_at: at_hour(18) },
    Report { ..sent_by("Zaid"), decisions_before: 1 },
    withdrawn(sent_by("Zaid")),
  )
  expect broken_by("zaid", :observer, db => put_report(edit db, 1, 2, forged))
    == "a new report stands, and says when it came"
}

test "no site reports before its viewing time" {
  rule = "no site reports before its viewing time"
  phoned_in = relayed(sent_by("Maryam"))
  expect broken_by("maryam", :member, db => put_report(edit db, 2, 1, phoned_in)) is none
  expect broken_by("maryam", :member, db => put_report(edit db, each(3, 4), 1, phoned_in)) == rule
}

test "no clear sky is reported with over ten minutes left to look" {
  rule = "no clear sky is reported with over ten minutes left to look"
  (left, finding) = (each(0m, 10m, 10m + 1ms, 1h), each(Finding.clear, Finding.cloud, seen))
  expected: Text? = if finding is :clear and left > 10m { rule } else { none }
  var before = sample_state()
  before.viewings.put((tonight, 1), Viewing { ..from_hour(18), ends_at: at_hour(19) + left })
  report = each(sent_by("Zaid", finding), relayed(sent_by("Zaid", finding)))
  expect broken_from(before, "zaid", :member, db => put_report(edit db, 1, 2, report)) == expected
}

test "an observer has one report standing in an evening" {
  rule = "an observer has one report standing in an evening"
  (site_id, number) = each((1, 2), (2, 1))
  var before = sample_state()
  before.postings.put("omar", site_id)
  again = sent_by("Omar")
  expect broken_from(before, "omar", :observer, db => put_report(edit db, site_id, number, again))
    == rule

  put_report(edit before, 1, 1, withdrawn(report_of(seen)))
  expect broken_from(before, "omar", :observer, db => put_report(edit db, site_id, number, again))
    is none
}

test "an observer sends only a few reports in an evening" {
  (sent, expected): (Int, Text?) =
    each((9, none), (10, "an observer sends only a few reports in an evening"))
  var before = sample_state()
  for number in 1..=sent {
    put_report(edit before, 2, number, withdrawn(sent_by("Zaid")))
  }

  expect broken_from(before, "zaid", :observer, db => put_report(edit db, 1, 2, sent_by("Zaid")))
    == expected
}

const withdrawal_rule = "a report is withdrawn by its sender, or by a chair if it was phoned in"

test "a report can be withdrawn, but not changed" {
  rule = "a report can be withdrawn, but not changed"
  by = each("omar", "zaid")
  expected: Text? = if by == "omar" { none } else { withdrawal_rule }
  withdrawal = Withdrawal { by, at: at_hour(19), decisions_before: 0 }
  taken_back = Report { ..report_of(seen), withdrawal }
  expect broken_by(by, :member, db => put_report(edit db, 1, 1, taken_back)) == expected
  expect broken_by(by, :chair, db => put_report(edit db, 1, 1, Report {
    ..taken_back,
    finding: :clear,
  })) == rule

  misdated = Report { ..taken_back, withdrawal: Withdrawal { ..withdrawal, decisions_before: 1 } }
  expect broken_by(by, :chair, db => put_report(edit db, 1, 1, misdated)) == rule
  expect broken_by(by, :chair, db => db.reports.remove((tonight, 1, 1))) == rule
}

test "a report is withdrawn by its sender, or by a chair if it was phoned in" {
  sent = sent_by("Zaid", each(seen, :clear, :cloud))
  (report, by, allowed): (Report, Text, List<Role>) = each(
    (sent, "zaid", [:observer, :member, :chair]),
    (sent, "maryam", []),
    (relayed(sent), "zaid", [:member, :chair]),
    (relayed(sent), "maryam", [:chair]),
  )
  var before = sample_state()
  put_report(edit before, 1, 2, report)
  taken_back = Report {
    ..report,
    withdrawal: Withdrawal { by, at: at_hour(19), decisions_before: 0 },
  }

  for role in Role.all {
    expected: Text? = if allowed.has(role) { none } else { withdrawal_rule }
    expect broken_from(before, by, role, db => put_report(edit db, 1, 2, taken_back)) == expected
  }
}

test "a member reviews as themselves, and not their own sighting" {
  rule = "a member reviews as themselves, and not their own sighting"
  review = Private("committee", Review { opinion: :accept, reason: "" })
  expect broken_by("maryam", :member, db => db.reviews.put((tonight, 1, 1, "maryam"), review))
    is none
  expect broken_by("idris", :chair, db => db.reviews.put((tonight, 1, 1, "maryam"), review)) == rule
  expect broken_by("zaid", :observer, db => db.reviews.put((tonight, 1, 1, "zaid"), review)) == rule
  expect broken_by("omar", :member, db => db.reviews.put((tonight, 1, 1, "omar"), review)) == rule

  var alike = sample_state()
  alike.names.put("idris", "OMAR")
  expect broken_from(alike, "idris", :chair, db => db.reviews.put((tonight, 1, 1, "idris"), review))
    == rule
}

test "a phoned-in report notes who has the witness's name" {
  from_idris = Report { ..relayed(sent_by("Maryam", seen)), witness: "idris" }
  noted = Report { ..from_idris, witness_ids: ["idris"] }
  expect broken_by("maryam", :member, db => put_report(edit db, 2, 1, noted)) is none
  expect broken_by("maryam", :member, db => put_report(edit db, 2, 1, from_idris))
    == "a phoned-in report notes who has the witness's name"
}

test "a member doesn't review a phoned-in sighting that they entered, or that names them" {
  from_ali = relayed(sent_by("Idris", seen))
  sighting = each(
    from_ali,
    Report { ..from_ali, entered_by: "maryam" },
    Report { ..from_ali, witness: "MARYAM" },
    Report { ..from_ali, witness_ids: ["maryam"] },
  )
  var before = sample_state()
  put_report(edit before, 2, 1, sighting)
  review = Private("committee", Review { opinion: :accept, reason: "" })
  broken =
    broken_from(before, "maryam", :member, db => db.reviews.put((tonight, 2, 1, "maryam"), review))
  if sighting == from_ali {
    expect broken is none
  } else {
    expect broken == "a member reviews as themselves, and not their own sighting"
  }
}

test "a sighting is marked as read by its reader, once it has come" {
  rule = "a sighting is marked as read by its reader, once it has come"
  now = at_hour(19)
  expect broken_by("idris", :chair, db => db.readings.put((tonight, 1, 1, "idris"), now)) is none
  expect broken_by("maryam", :member, db => db.readings.put((tonight, 1, 1, "idris"), now)) == rule
  expect broken_by("idris", :chair, db => db.readings.put((tonight, 1, 2, "idris"), now)) == rule
}

fn asked_by(user_id: Str) -> Question {
  Question { text: "How high?", asked_by: user_id, asked_at: at_hour(19) }
}

fn answered_by(user_id: Str) -> Question {
  answer = Answer { text: "Low", written_by: user_id, answered_at: at_hour(19) }
  Question { ..asked_by("maryam"), answer }
}

// It's the first question on Omar's sighting.
fn put_question(edit db: State, question: Question) {
  db.questions.put((tonight, 1, 1, 1), Private("committee", question))
}

test "a member questions a standing sighting, as themselves" {
  rule = "a member questions a standing sighting, as themselves"
  honest = asked_by("maryam")
  expect broken_by("maryam", :member, db => put_question(edit db, honest)) is none
  expect broken_by("maryam", :observer, db => put_question(edit db, honest)) == rule
  for forged in [
    asked_by("idris"),
    Question { ..honest, asked_at: at_hour(18) },
    answered_by("omar"),
  ] {
    expect broken_by("maryam", :member, db => put_question(edit db, forged)) == rule
  }

  var before = sample_state()
  put_report(edit before, 1, 1, each(withdrawn(report_of(seen)), report_of(:cloud)))
  expect broken_from(before, "maryam", :member, db => put_question(edit db, honest)) == rule
}

test "a question can be answered once, but not changed" {
  rule = "a question can be answered once, but not changed"
  var before = sample_state()
  put_question(edit before, asked_by("maryam"))
  honest = answered_by("omar")
  expect broken_from(before, "omar", :observer, db => put_question(edit db, honest)) is none
  expect broken_from(before, "omar", :chair, db => db.questions.remove((tonight, 1, 1, 1))) == rule

  backdated = Answer { text: "Low", written_by: "omar", answered_at: at_hour(18) }
  for forged in [
    Question { ..honest, text: "How low?" }, Question { ..honest, answer: backdated },
    answered_by("zaid"), asked_by("omar"),
  ] {
    expect broken_from(before, "omar", :chair, db => put_question(edit db, forged)) == rule
  }

  put_question(edit before, Question { ..honest, answer: backdated })
  expect broken_from(before, "omar", :chair, db => put_question(edit db, honest)) == rule
}

test "a standing sighting's witness answers, or a member if it was phoned in" {
  rule = "a standing sighting's witness answers, or a member if it was phoned in"
  sent = report_of(seen)
  (report, by, allowed): (Report, Text, List<Role>) = each(
    (sent, "omar", [:observer, :member, :chair]),
    (sent, "zaid", []),
    (withdrawn(sent), "omar", []),
    (relayed(sent), "omar", [:member, :chair]),
    (relayed(sent), "zaid", [:member, :chair]),
  )
  var before = sample_state()
  put_report(edit before, 1, 1, report)
  put_question(edit before, asked_by("maryam"))
  for role in Role.all {
    expected: Text? = if allowed.has(role) { none } else { rule }
    expect broken_from(before, by, role, db => put_question(edit db, answered_by(by))) == expected
  }
}

test "an answer is marked as read by its reader, once it has come, and stays so" {
  rule = "an answer is marked as read by its reader, once it has come, and stays so"
  key: AnswerReadingKey = (tonight, 1, 1, 1, "idris")
  now = at_hour(19)
  var before = sample_state()
  expect broken_from(before, "idris", :chair, db => db.answer_readings.put(key, now)) == rule
  put_question(edit before, asked_by("maryam"))
  expect broken_from(before, "idris", :chair, db => db.answer_readings.put(key, now)) == rule
  put_question(edit before, answered_by("omar"))
  expect broken_from(before, "idris", :chair, db => db.answer_readings.put(key, now)) is none
  expect broken_from(before, "deputy", :chair, db => db.answer_readings.put(key, now)) == rule

  before.answer_readings.put(key, at_hour(18))
  expect broken_from(before, "idris", :chair, db => db.answer_readings.put(key, now)) == rule
  expect broken_from(before, "idris", :chair, db => db.answer_readings.remove(key)) == rule
}

fn decision_by(chair_id: Str, ruling: Ruling = :month_begins) -> Decision {
  Decision {
    ruling,
    statement: "So decided.",
    chair_id,
    chair_name: "Idris",
    published_at: at_hour(19),
    sites: announced([(1, :accepted), (2, :watching), (3, :to_come)]),
    verdicts: at_site_1([:accepted]),
  }
}

fn at_site_1(verdicts: [Verdict]) -> Map<ReportKey, Verdict> {
  var found = Map<ReportKey, Verdict>()
  for index, verdict in verdicts { found[(tonight, 1, index + 1)] = verdict }
  found
}

fn announced(statuses: [(SiteId, Status)]) -> List<AnnouncedSite> {
  statuses.map(((site_id, status)) => AnnouncedSite { site_id, status, name: "Site {site_id}" })
}

fn publish(edit db: State, chair_id: Str) {
  db.decisions.insert((tonight, 1), decision_by(chair_id))
}

// A sighting at site 1, of which Omar's is the first, is read by Idris, reviewed and accepted.
fn hear(edit db: State, number: Int = 1) {
  db.put_verdict((tonight, 1, number), :accepted)
  db.readings.put((tonight, 1, number, "idris"), at_hour(19))
  db.reviews.put((tonight, 1, number, "maryam"), Private("committee", Review {
    opinion: :accept,
    reason: "",
  }))
}

test "a chair records a verdict, on a standing sighting that has a review" {
  rule = "a chair records a verdict, on a standing sighting that has a review"
  key: ReportKey = (tonight, 1, 1)
  expect broken_by("idris", :chair, db => db.put_verdict(key, :not_visible)) == rule
  var before = sample_state()
  hear(edit before)
  expect broken_from(before, "idris", :chair, db => db.verdicts.remove(key)) == rule
  if each(false, true) { before.verdicts.remove(key) }
  expect broken_from(before, "idris", :chair, db => db.put_verdict(key, :not_visible)) is none
  expect broken_from(before, "maryam", :member, db => db.put_verdict(key, :not_visible)) == rule
  put_report(edit before, 1, 1, each(withdrawn(report_of(seen)), report_of(:cloud)))
  expect broken_from(before, "idris", :chair, db => db.put_verdict(key, :not_visible)) == rule
}

test "only the chair publishes, and a decision stays" {
  rule = "only the chair publishes, and a decision stays"
  var heard = sample_state()
  hear(edit heard)
  expect broken_from(heard, "idris", :chair, db => publish(edit db, "idris")) is none
  expect broken_from(heard, "idris", :member, db => publish(edit db, "idris")) == rule
  expect broken_from(heard, "idris", :chair, db => publish(edit db, "deputy")) == rule

  publish(edit heard, "idris")
  reversed = decision_by("idris", :thirty_days)
  expect broken_from(heard, "idris", :chair, db => db.decisions.put((tonight, 2), reversed)) is none
  expect broken_from(heard, "idris", :chair, db => db.decisions.put((tonight, 1), reversed)) == rule
  expect broken_from(heard, "idris", :chair, db => db.decisions.remove((tonight, 1))) == rule
}

test "no sighting is unread or unreviewed at a decision" {
  rule = "no sighting is unread or unreviewed at a decision"
  var before = sample_state()
  hear(edit before)
  expect broken_from(before, "deputy", :chair, db => publish(edit db, "deputy")) == rule
  match each("unread", "unreviewed", "another") {
    "unread" => before.readings.remove((tonight, 1, 1, "idris"))
    "unreviewed" => before.reviews.remove((tonight, 1, 1, "maryam"))
    else => put_report(edit before, 2, 1, withdrawn(report_of(seen)))
  }

  expect broken_from(before, "idris", :chair, db => publish(edit db, "idris")) == rule
}

// What's broken if Idris publishes this, once Omar's sighting has been heard.
fn broken_by_decision(unread: State, decision: Decision, number: Int = 1) -> Text? {
  var before = copy unread
  hear(edit before)
  broken_from(before, "idris", :chair, db => db.decisions.put((tonight, number), decision))
}

test "no answer is unread at a decision" {
  rule = "no answer is unread at a decision"
  var before = sample_state()
  put_question(edit before, asked_by("maryam"))
  expect broken_by_decision(before, decision_by("idris")) is none
  put_question(edit before, answered_by("omar"))
  before.answer_readings.put((tonight, 1, 1, 1, "deputy"), at_hour(19))
  expect broken_by_decision(before, decision_by("idris")) == rule
  before.answer_readings.put((tonight, 1, 1, 1, "idris"), at_hour(19))
  expect broken_by_decision(before, decision_by("idris")) is none
}

test "no standing sighting lacks a verdict at a decision" {
  rule = "no standing sighting lacks a verdict at a decision"
  var before = sample_state()
  hear(edit before)
  before.verdicts.remove((tonight, 1, 1))
  expect broken_from(before, "idris", :chair, db => publish(edit db, "idris")) == rule
  expect broken_from(before, "idris", :chair, db => {
    db.put_verdict((tonight, 1, 1), :accepted)
    publish(edit db, "idris")
  }) == rule
}

test "a decision saves the verdicts on the sightings that stand" {
  var before = sample_state()
  put_report(edit before, 1, 2, withdrawn(report_of(seen)))
  before.readings.put((tonight, 1, 2, "idris"), at_hour(19))
  before.put_verdict((tonight, 1, 2), :accepted)
  expect broken_by_decision(before, decision_by("idris")) is none

  verdicts: Map<ReportKey, Verdict>? =
    each(none, at_site_1([]), at_site_1([:not_visible]), at_site_1([:accepted, :accepted]))
  expect broken_by_decision(before, Decision { ..decision_by("idris"), verdicts })
    == "a decision saves the verdicts on the sightings that stand"
}

test "no evening is decided before a site could look" {
  rule = "no evening is decided before a site could look"
  (hours, statuses, expected): (List<Int>, List<(SiteId, Status)>, Text?) = each(
    ([], [], rule),
    ([20, 21], [(1, :to_come), (2, :to_come)], rule),
    ([20, 19], [(1, :to_come), (2, :watching)], none),
  )

  // Tonight's sites have begun, which mustn't count for another evening.
  date = days_later(-1)
  var before = sample_state()
  before.evenings.insert(date, ramadan)
  for index, hour in hours { before.viewings.insert((date, index + 1), from_hour(hour)) }
  decision = Decision {
    ..decision_by("idris"),
    sites: announced(statuses),
    verdicts: at_site_1([]),
  }

  expect broken_from(before, "idris", :chair, db => db.decisions.put((date, 1), decision))
    == expected

  before.decisions.insert((date, 1), decision)
  expect broken_from(before, "idris", :chair, db => db.decisions.put((date, 2), decision)) is none
}

test "a decision has the next number, the chair's name and the time" {
  honest = decision_by("idris")
  (decision, number) = each(
    (honest, 0),
    (honest, 2),
    (Decision { ..honest, chair_name: "Deputy" }, 1),
    (Decision { ..honest, published_at: at_hour(18) }, 1),
  )
  expect broken_by_decision(sample_state(), decision, number)
    == "a decision has the next number, the chair's name and the time"
}

test "a decision says where each site really stood" {
  (clear, cloud) = (report_of(:clear), report_of(:cloud))
  (reports, truth): (List<Report>, Status) = each(
    ([], :watching),
    ([withdrawn(clear)], :watching),
    ([cloud], :cloud),
    ([clear, cloud], :cloud),
    ([withdrawn(cloud), clear], :clear),
  )
  var before = sample_state()
  for index, report in reports { put_report(edit before, 2, index + 1, report) }
  for said in Status.all {
    sites = announced([(1, :accepted), (2, said), (3, :to_come)])
    expected: Text? = if said == truth {
      none
    } else {
      "a decision says where each site really stood"
    }

    expect broken_by_decision(before, Decision { ..decision_by("idris"), sites }) == expected
  }
}

test "a decision says where a site stood by the verdicts on all of its sightings" {
  (second, truth): (Verdict, Status) = each((:accepted, :accepted), (:did_not_fit, :not_accepted))
  var before = sample_state()
  put_report(edit before, 1, 2, sent_by("Zaid", seen))
  for number in 1..=2 { hear(edit before, number) }
  before.put_verdict((tonight, 1, 1), :not_visible)
  before.put_verdict((tonight, 1, 2), second)
  for said in Status.all {
    decision = Decision {
      ..decision_by("idris"),
      sites: announced([(1, said), (2, :watching), (3, :to_come)]),
      verdicts: at_site_1([:not_visible, second]),
    }

    broken = broken_from(before, "idris", :chair, db => db.decisions.put((tonight, 1), decision))
    expect broken
      == if said == truth { none } else { some("a decision says where each site really stood") }
  }
}

test "a decision doesn't hide a sighting, or leave out, repeat or add a site" {
  sites = each(
    announced([(1, :clear), (2, :watching), (3, :to_come)]),
    announced([(2, :watching), (3, :to_come)]),
    announced([(2, :watching), (2, :watching), (3, :to_come)]),
    announced([(1, :accepted), (1, :accepted), (2, :watching), (3, :to_come)]),
    announced([(1, :accepted), (2, :watching), (3, :to_come), (4, :overdue)]),
  )
  expect broken_by_decision(sample_state(), Decision { ..decision_by("idris"), sites })
    == "a decision says where each site really stood"
}

test "a first decision fixes its sites' names" {
  rule = "a first decision fixes its sites' names"
  var before = sample_state(), decision = decision_by("idris"), number = 1
  right: SiteName = match each("first", "correction", "correction of one with no names") {
    "first" => "Fez"
    "correction" => {
      publish(edit before, "idris")
      number = 2
      "Site 2"
    }
    else => {
      nameless = decision.sites.map(site => AnnouncedSite { ..site, name: none })
      before.decisions.insert((tonight, 1), Decision { ..decision, sites: nameless })
      number = 2
      "Fez"
    }
  }

  before.sites.put(2, Site { name: "Fez", zone: "UTC" })
  name: SiteName? = each(some("Fez"), some("Site 2"), none)
  decision.sites[1].name = name
  expected: Text? = if name == right { none } else { rule }
  expect broken_by_decision(before, decision, number) == expected
}

test "a review that a decision rested on is kept" {
  rule = "a review that a decision rested on is kept"
  key: ReviewKey = (tonight, 1, 1, "maryam")
  rejection = Review { opinion: :reject, reason: "" }
  acceptance = EarlierReview { opinion: :accept, reason: "", replaced_at: at_hour(19) }
  (replacing, keeping) = (
    Private("committee", rejection),
    Private("committee", Review { ..rejection, earlier: [acceptance] }),
  )

  var before = sample_state()
  hear(edit before)
  expect broken_from(before, "maryam", :member, db => db.reviews.put(key, replacing)) is none

  publish(edit before, "idris")
  expect broken_from(before, "maryam", :member, db => db.reviews.remove(key)) == rule
  expect broken_from(before, "maryam", :member, db => db.reviews.put(key, replacing)) == rule
  expect broken_from(before, "maryam", :member, db => db.reviews.put(key, keeping)) is none
  expect broken_from(
    before,
    "idris",
    :chair,
    db => db.reviews.put((tonight, 1, 1, "idris"), keeping),
  ) == rule

  before.reviews.put(key, keeping)
  expect broken_from(before, "maryam", :member, db => db.reviews.put(key, replacing)) == rule
}

test "a mark as read is never changed or erased" {
  rule = "a mark as read is never changed or erased"
  key: ReviewKey = (tonight, 1, 1, "idris")
  var before = sample_state()
  hear(edit before)
  expect broken_from(before, "idris", :chair, db => db.readings.remove(key)) == rule
  expect broken_from(before, "idris", :chair, db => db.readings.put(key, at_hour(20))) == rule
}

test "a plan is fixed by a report or a decision" {
  rule = "a plan is fixed by a report or a decision"
  expect broken_by("idris", :chair, db => db.viewings.put((tonight, 1), from_hour(20))) == rule
  expect broken_by("idris", :chair, db => db.evenings.remove(tonight)) == rule
  expect broken_by("idris", :chair, db => db.evenings.put(tonight, ramadan)) is none

  var decided = sample_state()
  publish(edit decided, "idris")
  expect broken_from(decided, "idris", :chair, db => db.evenings.put(tonight, ramadan)) == rule
  expect broken_from(decided, "idris", :chair, db => db.viewings.remove((tonight, 3))) == rule
}

const enforced_rule = "the site times that are shown are the ones that are enforced"

// The same times by the clock, in a zone that's an hour ahead of UTC.
fn in_lagos(viewing: Viewing) -> Viewing {
  Viewing { ..viewing, starts_at: viewing.starts_at - 1h, ends_at: viewing.ends_at - 1h }
}

fn correct_zone_to_lagos(edit db: State, site_id: SiteId, viewing: Viewing) {
  db.sites.put(site_id, Site { name: "Site {site_id}", zone: "Africa/Lagos" })
  if db.viewings.get((tonight, site_id)) != viewing { db.viewings.put((tonight, site_id), viewing) }
}

test "the site times that are shown are the ones that are enforced" {
  planned = from_hour(20)
  mistimed = each(
    Viewing { ..planned, starts_at: planned.starts_at - 1m },
    Viewing { ..planned, ends_at: planned.ends_at + 1m },
  )
  expect broken_by("idris", :chair, db => db.viewings.put((tonight, 3), mistimed)) == enforced_rule
  expect broken_by("idris", :chair, db => correct_zone_to_lagos(edit db, 3, planned))
    == enforced_rule
  expect broken_by("idris", :chair, db => correct_zone_to_lagos(edit db, 1, from_hour(18)))
    == enforced_rule
  expect broken_by("idris", :chair, db => correct_zone_to_lagos(edit db, 3, in_lagos(planned)))
    is none
}

test "a viewing keeps its times through a correction only once it takes no more reports" {
  (ended, expected): (Duration, Text?) = each((48h, enforced_rule), (48h + 1ms, none))
  past = Viewing { ..from_hour(-40), ends_at: at_hour(19) - ended }
  var before = sample_state()
  before.viewings.put((tonight, 2), past)
  expect broken_from(before, "idris", :chair, db => correct_zone_to_lagos(edit db, 2, past))
    == expected
}

test "a corrected zone moves just the times that are still to come" {
  (site_id, hour) = each((2, 19), (3, 21))
  expect broken_by(
    "idris",
    :chair,
    db => correct_zone_to_lagos(edit db, site_id, in_lagos(from_hour(hour))),
  ) == "a corrected zone moves just the times that are still to come"
}

test "no new text looks blank" {
  (rule, blank) = ("no new text looks blank", "\u{3164}")
  site = Site { name: blank, zone: "UTC" }
  phoned_in = Report { ..relayed(sent_by("Maryam")), witness: blank }
  answer = Answer { text: blank, written_by: "omar", answered_at: at_hour(19) }
  expect broken_by("omar", :observer, db => db.names.put("omar", blank)) == rule
  expect broken_by("idris", :chair, db => db.sites.put(each(1, 4), site)) == rule
  expect broken_by("maryam", :member, db => put_report(edit db, 2, 1, phoned_in)) == rule
  for question in [
    Question { ..asked_by("maryam"), text: blank },
    Question { ..asked_by("maryam"), answer },
  ] {
    expect broken_by("maryam", :member, db => put_question(edit db, question)) == rule
  }

  expect broken_by("idris", :chair, db => {
    publish(edit db, "idris")
    _ = db.decisions.update((tonight, 1), decision => { decision.statement = blank })
  }) == rule

  var before = sample_state()
  before.sites.put(1, site)
  retired = Site { ..site, is_retired: true }
  expect broken_from(before, "idris", :chair, db => db.sites.put(1, retired)) is none
}
