// These tests break each rule on purpose. The mutations never do, so nothing else would notice if
// one were weakened or removed.
import ./evenings { days_later, tonight }
import ./records { Ruling, Withdrawal }
import ./status { report_of, seen, withdrawn }

const ramadan = Evening { month: :ramadan, year: 1448, grace_minutes: 15 }

// It's 19:00. Omar and Zaid are at site 1, where Omar has seen the crescent. Site 2 is looking too,
// and site 3 hasn't begun.
fn sample_state() -> State {
  var sample = State {}
  sample.sites.insert(1, Site { name: "Rabat", zone: "UTC" })
  sample.evenings.insert(tonight, Evening { month: :shawwal, year: 1448, grace_minutes: 15 })
  for id in ["omar", "zaid"] { sample.postings.insert(id, 1) }
  for id in 1..=3 { sample.viewings.insert((tonight, id), from_hour(17 + id)) }
  put_report(edit sample, 1, 1, report_of(seen))
  sample
}

fn at_hour(hour: Int) -> Moment { tonight.start_of_day() + 1h * hour }

fn from_hour(hour: Int) -> Viewing {
  (starts_at, ends_at) = (at_hour(hour), at_hour(hour + 1))
  Viewing {
    starts: time.time_of_day(starts_at),
    ends: time.time_of_day(ends_at),
    starts_at,
    ends_at,
  }
}

fn put_report(edit db: State, site_id: SiteId, number: Int, report: Report) {
  db.reports.put((tonight, site_id, number), Private("{site_id}", report))
}

fn relayed(report: Report) -> Report { Report { ..report, is_relayed: true } }

fn is_allowed(user_id: Str, role: Role, make_edit: fn(edit State)) -> Bool {
  is_allowed_from(sample_state(), user_id, role, make_edit)
}

fn is_allowed_from(before: State, user_id: Str, role: Role, make_edit: fn(edit State)) -> Bool {
  var after = copy before, tx = saved_state.fake_tx(user_id, at_hour(19), role.rank())
  make_edit(edit after)
  saved_state.run_rules(before, after, edit tx)
  tx.broken_rule is none
}

test "only the committee can set someone else's name" {
  expect is_allowed("omar", :observer, db => db.names.put("omar", "Omar"))
  expect not is_allowed("zaid", :observer, db => db.names.put("omar", "Omar"))
  expect is_allowed("maryam", :member, db => db.names.put("omar", "Omar"))
}

test "only the committee makes plans" {
  role = each(Role.observer, Role.member)
  site = Site { name: "Fez", zone: "UTC" }
  expect is_allowed("ann", role, db => db.sites.put(each(1, 2), site)) == (role is :member)
  expect is_allowed("ann", role, db => db.postings.put("ann", 1)) == (role is :member)
  expect is_allowed("ann", role, db => db.evenings.put(days_later(1), ramadan)) == (role is :member)
  expect is_allowed("ann", role, db => db.viewings.put((tonight, 2), from_hour(17)))
    == (role is :member)
}

test "a report is in its sender's name, and for their site" {
  zaids = report_of(:clear, by: "zaid")
  expect is_allowed("zaid", :observer, db => put_report(edit db, 1, 2, zaids))
  expect not is_allowed("omar", :observer, db => put_report(edit db, 1, 2, zaids))
  expect not is_allowed("zaid", :observer, db => put_report(edit db, 2, 1, zaids))
  expect not is_allowed("zaid", :observer, db => put_report(edit db, 1, 2, relayed(zaids)))
}

test "no site reports before its viewing time" {
  phoned_in = relayed(report_of(:clear, by: "maryam"))
  expect is_allowed("maryam", :member, db => put_report(edit db, 2, 1, phoned_in))
  expect not is_allowed("maryam", :member, db => put_report(edit db, each(3, 4), 1, phoned_in))
}

test "a report can be withdrawn, but not changed" {
  by = each("omar", "zaid")
  taken_back = Report { ..report_of(seen), withdrawal: Withdrawal { by, at: at_hour(19) } }
  expect is_allowed(by, :member, db => put_report(edit db, 1, 1, taken_back)) == (by == "omar")
  expect not is_allowed(by, :chair, db => put_report(edit db, 1, 1, Report {
    ..taken_back,
    finding: :clear,
  }))

  expect not is_allowed(by, :chair, db => db.reports.remove((tonight, 1, 1)))
}

test "a member reviews as themselves, and not their own sighting" {
  review = Private("committee", Review { opinion: :accept, reason: "" })
  expect is_allowed("maryam", :member, db => db.reviews.put((tonight, 1, 1, "maryam"), review))
  expect not is_allowed("idris", :chair, db => db.reviews.put((tonight, 1, 1, "maryam"), review))
  expect not is_allowed("zaid", :observer, db => db.reviews.put((tonight, 1, 1, "zaid"), review))
  expect not is_allowed("omar", :member, db => db.reviews.put((tonight, 1, 1, "omar"), review))
}

test "a sighting is marked as read by its reader, once it has come" {
  now = at_hour(19)
  expect is_allowed("idris", :chair, db => db.readings.put((tonight, 1, 1, "idris"), now))
  expect not is_allowed("maryam", :member, db => db.readings.put((tonight, 1, 1, "idris"), now))
  expect not is_allowed("idris", :chair, db => db.readings.put((tonight, 1, 2, "idris"), now))
}

fn decision_by(chair_id: Str, ruling: Ruling = :month_begins) -> Decision {
  Decision {
    ruling,
    statement: "So decided.",
    chair_id,
    chair_name: "Idris",
    published_at: at_hour(19),
    sites: [],
  }
}

fn publish(edit db: State, chair_id: Str) {
  db.decisions.insert((tonight, 1), decision_by(chair_id))
}

fn read_and_review(edit db: State) {
  db.readings.put((tonight, 1, 1, "idris"), at_hour(19))
  db.reviews.put((tonight, 1, 1, "maryam"), Private("committee", Review {
    opinion: :accept,
    reason: "",
  }))
}

test "only the chair publishes, and a decision stays" {
  var heard = sample_state()
  read_and_review(edit heard)
  expect is_allowed_from(heard, "idris", :chair, db => publish(edit db, "idris"))
  expect not is_allowed_from(heard, "idris", :member, db => publish(edit db, "idris"))
  expect not is_allowed_from(heard, "idris", :chair, db => publish(edit db, "deputy"))

  publish(edit heard, "idris")
  reversed = decision_by("idris", :thirty_days)
  expect is_allowed_from(heard, "idris", :chair, db => db.decisions.put((tonight, 2), reversed))
  expect not is_allowed_from(heard, "idris", :chair, db => db.decisions.put((tonight, 1), reversed))
  expect not is_allowed_from(heard, "idris", :chair, db => db.decisions.remove((tonight, 1)))
}

test "no sighting is unread or unreviewed at a decision" {
  var before = sample_state()
  read_and_review(edit before)
  expect not is_allowed_from(before, "deputy", :chair, db => publish(edit db, "deputy"))
  match each("unread", "unreviewed", "another") {
    "unread" => before.readings.remove((tonight, 1, 1, "idris"))
    "unreviewed" => before.reviews.remove((tonight, 1, 1, "maryam"))
    else => put_report(edit before, 2, 1, withdrawn(report_of(seen)))
  }

  expect not is_allowed_from(before, "idris", :chair, db => publish(edit db, "idris"))
}

test "a plan is fixed by a report or a decision" {
  expect not is_allowed("idris", :chair, db => db.viewings.put((tonight, 1), from_hour(20)))
  expect not is_allowed("idris", :chair, db => db.evenings.remove(tonight))
  expect is_allowed("idris", :chair, db => db.evenings.put(tonight, ramadan))

  var decided = sample_state()
  publish(edit decided, "idris")
  expect not is_allowed_from(decided, "idris", :chair, db => db.evenings.put(tonight, ramadan))
  expect not is_allowed_from(decided, "idris", :chair, db => db.viewings.remove((tonight, 3)))
}
