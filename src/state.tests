// These tests break each rule on purpose. The mutations never do, so nothing else would notice if
// one were weakened or removed.
import ./evenings { tonight }

fn sample_state() -> State {
  var sample = State {}
  sample.sites.insert(1, Site { name: "Rabat", zone: "UTC" })
  sample.evenings.insert(tonight, Evening { month: :shawwal, year: 1448, grace_minutes: 15 })
  sample
}

fn at_hour(hour: Int) -> Moment { tonight.start_of_day() + 1h * hour }

fn from_hour(hour: Int) -> Viewing {
  (starts_at, ends_at) = (at_hour(hour), at_hour(hour + 1))
  Viewing {
    starts: time.time_of_day(starts_at),
    ends: time.time_of_day(ends_at),
    starts_at,
    ends_at,
  }
}

fn is_allowed(user_id: Str, role: Role, make_edit: fn(edit State)) -> Bool {
  before = sample_state()
  var after = copy before, tx = saved_state.fake_tx(user_id, Moment.epoch(), role.rank())
  make_edit(edit after)
  saved_state.run_rules(before, after, edit tx)
  tx.broken_rule is none
}

test "only the committee can set someone else's name" {
  expect is_allowed("omar", :observer, db => db.names.put("omar", "Omar"))
  expect not is_allowed("zaid", :observer, db => db.names.put("omar", "Omar"))
  expect is_allowed("maryam", :member, db => db.names.put("omar", "Omar"))
}

test "only the committee makes plans" {
  role = each(Role.observer, Role.member)
  site = Site { name: "Fez", zone: "UTC" }
  expect is_allowed("ann", role, db => db.sites.put(each(1, 2), site)) == (role is :member)
  expect is_allowed("ann", role, db => db.postings.put("ann", 1)) == (role is :member)
  expect is_allowed("ann", role, db => db.evenings.remove(tonight)) == (role is :member)
  expect is_allowed("ann", role, db => db.viewings.put((tonight, 2), from_hour(18)))
    == (role is :member)
}
