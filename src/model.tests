// Plays generated evenings on the real server, and on a plain model that's written from NOTES.md.
// A server that refused everything would keep the rules in state.stet, so this checks that each
// step is accepted exactly when it should be, and then what everyone is shown.
import calls { Edit }
import server/scenarios { TestClient, anonymous, wait }
import ../share/site_status { Status }
import ./actions { give_verdict, mark_as_read, publishing, report_id, seen_at }
import ./announcements { SiteVerdicts }
import ./board
import ./committee {
  id_of, jakarta, lagos, los_angeles, member, observer_at, plan_tonight, tonight, wait_until,
}
import ./evenings
import ./main { play }
import ./people { Post }
import ./questions
import ./records { Finding, Opinion, Ruling, SiteId, UserName, Verdict }
import ./reports { ReportId }
import ./reviews { ReviewDetails }
import ./turnout { Counts, Stage, Turnout }

table Person | title: UserName | first_post: SiteId? {
  siti       | "siti"          | jakarta
  adi        | "adi"           | jakarta
  bilal      | "bilal"         | lagos
  maryam     | "maryam"        | none
  chair      | "The chair"     | none
}

fn Person.is_on_committee(self) -> Bool { self is :maryam | :chair }

type Sky = crescent | clear | cloud

// `pick` chooses one of the reports so far. A screen that's `stale` lacks its sighting's last
// answer.
type Step =
  | submit(by: Person, sky: Sky)
  | relay(by: Person, witness: Person, sky: Sky)
  | withdraw(by: Person, pick: u8)
  | review(by: Person, pick: u8, opinion: Opinion, stale: Bool)
  | mark_read(by: Person, pick: u8, stale: Bool)
  | ask(by: Person, pick: u8)
  | answer(by: Person, pick: u8, is_second: Bool)
  | judge(by: Person, pick: u8, verdict: Verdict)
  | publish(ruling: Ruling, is_meant: Bool)
  | move(who: Person)  // from Jakarta to Lagos, or back
  | wait_a_while

data Asked { by: Person, answered_by: Person? = none, is_read: Bool = false }

data Entry {
  id: ReportId,
  sky: Sky,
  witness: Person,
  phoned_to: Person?,
  stands: Bool = true,
  stood_at_decision: Bool = false,
  is_read: Bool = false,
  reviews: Map<Person, Opinion> = Map(),
  questions: List<Asked> = [],
  verdict: Verdict? = none,
  published_verdict: Verdict? = none,
}

fn Entry.may_be_withdrawn_by(self, person: Person) -> Bool {
  if @phoned_to is none { @witness == person } else { @phoned_to == person or person is :chair }
}

fn Entry.is_witnessed_by(self, person: Person?) -> Bool {
  @phoned_to is none and person == @witness
}

fn Entry.may_be_answered_by(self, person: Person) -> Bool {
  @stands and if @phoned_to is none { @witness == person } else { person.is_on_committee() }
}

fn Entry.answers_shown(self, stale: Bool) -> List<Int> {
  var numbers = List<Int>()
  for index, asked in @questions {
    if asked.answered_by is not none { numbers.push(index + 1) }
  }

  if stale { _ = numbers.pop() }
  numbers
}

fn Entry.mark_read(edit self, stale: Bool) {
  @is_read = true
  for number in @answers_shown(stale) { @questions[number - 1].is_read = true }
}

fn Entry.is_all_read(self) -> Bool {
  @is_read and @questions.all(asked => asked.answered_by is none or asked.is_read)
}

// `minutes` counts from 17:30 UTC, when Jakarta is already overdue. The newest ruling is first.
data Model {
  minutes: Int = 0,
  moves: Map<Person, SiteId> = Map(),
  entries: List<Entry> = [],
  rulings: List<Ruling> = [],
  announced: List<Status> = [],
  findings: List<List<SiteVerdicts>> = [],
  announced_counts: Counts? = none,
}

const east_to_west = [jakarta, lagos, los_angeles]

// When a site's viewing time begins and ends, in the model's minutes.
fn viewing_at(site: SiteId) -> (Int, Int) {
  if site == jakarta { (-380, -340) } else if site == lagos { (30, 75) } else { (500, 560) }
}

fn Model.silence_at(self, site: SiteId) -> Status {
  (starts, ends) = viewing_at(site)
  if @minutes < starts { :to_come } else if @minutes < ends + 15 { :watching } else { :overdue }
}

fn Model.status_at(self, site: SiteId, is_member: Bool = true) -> Status {
  standing = @entries.filter(entry => entry.stands and entry.id.site_id == site)
  if standing.is_empty() { return @silence_at(site) }
  if standing.all(entry => entry.sky is :clear) { return :clear }
  verdicts = standing
    .filter(entry => entry.sky is :crescent)
    .map(entry => if is_member { entry.verdict } else { entry.published_verdict })
  if verdicts.is_empty() { return :cloud }
  if verdicts.has(some(:accepted)) { return :accepted }
  if verdicts.all(verdict => verdict is not none) { :not_accepted } else { :sighting }
}

fn Model.findings_at(self, site_id: SiteId) -> SiteVerdicts? {
  verdicts =
    @entries.filter(it => it.stands and it.id.site_id == site_id).filter_map(it => it.verdict)
  if verdicts.is_empty() { return none }
  SiteVerdicts {
    site_id,
    name: if site_id == jakarta { "Jakarta" } else { "Lagos" },
    accepted: verdicts.count(verdict => verdict is :accepted),
    reasons: verdicts.filter(verdict => verdict is not :accepted),
  }
}

fn Model.counts(self, is_member: Bool = true) -> Counts {
  standing = @entries.filter(entry => entry.stands)
  verdicts = standing.map(entry => if is_member { entry.verdict } else { entry.published_verdict })
  Counts {
    reported: Set.of(standing.map(entry => entry.id.site_id)).size,
    accepted: verdicts.count(verdict => verdict is some(:accepted)),
  }
}

// A reader of none is a visitor.
fn Model.stage_for(self, reader: Person?) -> Stage {
  begun = east_to_west.filter(site => @silence_at(site) is not :to_come)
  if begun.is_empty() { return :planned }
  person = reader else return if @announced_counts is some(told) { :counted(told) } else { :sealed }
  if person.is_on_committee() { return :counted(@counts()) }
  if @rulings.is_empty() and begun != [@site_of(person)] { return :sealed }
  :counted(@counts(is_member: false))
}

fn Model.post_of(self, person: Person) -> SiteId? { @moves.get(person) else person.first_post }

// Someone who has no post is taken to be at Jakarta.
fn Model.site_of(self, witness: Person) -> SiteId { @post_of(witness) else jakarta }

fn Model.next_post(self, person: Person) -> SiteId {
  if @site_of(person) == jakarta { lagos } else { jakarta }
}

fn Model.add(edit self, witness: Person, sky: Sky, phoned_to: Person?) -> Bool {
  site = @site_of(witness)
  if @silence_at(site) is :to_come { return false }
  if sky is :clear and viewing_at(site).1 - @minutes > 10 { return false }
  id = report_id(site, @entries.count(entry => entry.id.site_id == site) + 1)
  @entries.push(Entry { id, sky, witness, phoned_to })
  true
}

fn Model.picked(self, pick: u8) -> edit Entry? {
  if @entries.is_empty() { return none }
  @entries[Int(pick) % @entries.size]
}

// Returns whether the step is allowed.
fn Model.apply(edit self, step: Step) -> Bool {
  match step {
    :submit(by, sky) => {
      sent = @entries.filter(it => it.witness == by and it.phoned_to is none)
      if by.is_on_committee() or sent.any(it => it.stands) or sent.size >= 10 { return false }
      return @add(by, sky, none)
    }
    :relay(by, witness, sky) => return by.is_on_committee() and @add(witness, sky, by)
    :withdraw(by, pick) => {
      edit entry = @picked(pick) else return false
      if not entry.may_be_withdrawn_by(by) { return false }
      entry.stands = false
    }
    :review(by, pick, opinion, stale) => {
      edit entry = @picked(pick) else return false
      if not by.is_on_committee() or entry.witness == by or entry.phoned_to == by { return false }
      if entry.sky is not :crescent or not entry.stands { return false }
      entry.reviews[by] = opinion
      if by is :chair { entry.mark_read(stale) }
    }
    :mark_read(by, pick, stale) => {
      edit entry = @picked(pick) else return false
      if by is not :chair or entry.sky is not :crescent { return false }
      entry.mark_read(stale)
    }
    :ask(by, pick) => {
      edit entry = @picked(pick) else return false
      if not by.is_on_committee() or entry.sky is not :crescent or not entry.stands { return false }
      entry.questions.push(Asked { by })
    }
    :answer(by, pick, is_second) => {
      edit entry = @picked(pick) else return false
      index = if is_second { 1 } else { 0 }
      if not entry.may_be_answered_by(by) or index >= entry.questions.size { return false }
      if entry.questions[index].answered_by is not none { return false }
      entry.questions[index].answered_by = by
    }
    :judge(by, pick, verdict) => {
      edit entry = @picked(pick) else return false
      if by is not :chair or not entry.stands or entry.reviews.size == 0 { return false }
      entry.verdict = verdict
    }
    :publish(ruling, is_meant) => {
      if east_to_west.all(site => @silence_at(site) is :to_come) { return false }
      sightings = @entries.filter(entry => entry.sky is :crescent)
      if sightings.any(
        it => not it.is_all_read() or (it.stands and (it.reviews.size == 0 or it.verdict is none))
      ) {
        return false
      }

      has_accepted = sightings.any(it => it.stands and it.verdict is some(:accepted))
      if not is_meant and has_accepted != (ruling is :month_begins) { return false }
      @rulings.insert(0, ruling)
      for edit entry in @entries {
        entry.stood_at_decision = entry.stands
        entry.published_verdict = if entry.stands { entry.verdict } else { none }
      }

      @announced = east_to_west.map(site => @status_at(site))
      @announced_counts = @counts()
      @findings.insert(0, east_to_west.filter_map(site => @findings_at(site)))
    }
    :move(who) => {
      if who.is_on_committee() { return false }
      @moves[who] = @next_post(who)
    }
    :wait_a_while => @minutes += 30
  }

  true
}

fn finding_of(sky: Sky, site: SiteId) -> Finding {
  match sky {
    :crescent => seen_at(if site == lagos { "19:00" } else { "18:30" })
    :clear => :clear
    :cloud => :cloud
  }
}

// Takes the step on the server, and fails if it's refused.
fn send(clients: [TestClient], model: Model, step: Step) {
  match step {
    :submit(by, sky) => {
      site = model.site_of(by)
      clients[Int(by)].send(Server.reports.submit(tonight, site, finding_of(sky, site), ""))
    }
    :relay(by, witness, sky) => {
      site = model.site_of(witness)
      clients[Int(by)].send(
        Server.reports.relay(tonight, site, witness.title, finding_of(sky, site), "")
      )
    }
    :withdraw(by, pick) => clients[Int(by)].send(Server.reports.withdraw(id_for(model, pick)))
    :review(by, pick, opinion, stale) => {
      was = model.picked(pick)?.reviews
        .get(by)
        .map(held => ReviewDetails { opinion: held, reason: "" })
      change = Edit.of(was, some(ReviewDetails { opinion, reason: "" }))
      shown = model.picked(pick)?.answers_shown(stale) else []
      _ = clients[Int(by)].send(Server.reviews.give(id_for(model, pick), shown, change))
    }
    :mark_read(by, pick, stale) => {
      shown = model.picked(pick)?.answers_shown(stale) else []
      mark_as_read(clients[Int(by)], id_for(model, pick), answers: shown)
    }
    :ask(by, pick) => clients[Int(by)].send(Server.questions.ask(id_for(model, pick), "Where?"))
    :answer(by, pick, is_second) => {
      number = if is_second { 2 } else { 1 }
      clients[Int(by)].send(Server.questions.answer(id_for(model, pick), number, "There"))
    }
    :judge(by, pick, verdict) => give_verdict(clients[Int(by)], id_for(model, pick), verdict)
    :publish(ruling, is_meant) => {
      chair = clients[Int(Person.chair)]
      chair.send(publishing(chair, ruling, is_meant: is_meant))
    }
    :move(who) => {
      chair = clients[Int(Person.chair)]
      change = Edit.of(Post { site_id: model.post_of(who) }, Post { site_id: model.next_post(who) })
      _ = chair.send(Server.people.post(id_of(chair, who.name), change))
    }
    :wait_a_while => wait(30m)
  }
}

fn id_for(model: Model, pick: u8) -> ReportId { model.picked(pick)?.id else report_id(jakarta) }

// A reader of none is a visitor.
fn check_board(client: TestClient, reader: Person?, model: Model) {
  shown = client.send(Server.board.on(tonight))
  is_decided = not model.rulings.is_empty()
  is_member = reader is some(person) and person.is_on_committee()
  expect shown.decisions.map(decision => decision.ruling) == model.rulings
  expect shown.decisions.map(decision => decision.verdicts)
    == model.findings.map(it => some(copy it))
  for index, site in east_to_west {
    may_read =
      is_member or (reader is some(person) and (is_decided or model.post_of(person) == site))
    expected: Status? = if may_read {
      model.status_at(site, is_member)
    } else if is_decided {
      model.announced[index]
    } else if model.silence_at(site) is :to_come {
      :to_come
    } else {
      none
    }

    expect shown.sites[index].status == expected
    entries = model.entries.filter(entry => {
      entry.id.site_id == site and (may_read or entry.is_witnessed_by(reader))
    })

    listed = shown.reports
      .filter(report => report.id.site_id == site)
      .sorted_by(report => report.id.number)
    expect listed.map(report => report.id) == entries.map(entry => entry.id)
    for position, entry in entries {
      report = listed[position]
      expect report.finding == finding_of(entry.sky, site)
      expect report.witness == entry.witness.title and report.relayed_by == entry.phoned_to?.title
      expect (report.withdrawn_by is none) == entry.stands
      expect report.may_withdraw
        == (entry.stands and reader is some(person) and entry.may_be_withdrawn_by(person))
      expect report.undermines_decision
        == (is_member and entry.sky is :crescent and entry.stood_at_decision and not entry.stands)
      expect report.needs_reading
        == (reader is some(:chair) and entry.sky is :crescent and not entry.is_all_read())
      known = entry.questions.filter(_ => is_member or entry.is_witnessed_by(reader))
      expect report.questions.size == known.size
      for number, asked in known {
        question = report.questions[number]
        expect if is_member {
          question.asked_by == asked.by.title
        } else {
          question.asked_by is none
        }

        expect question.answer?.written_by == asked.answered_by?.title
      }

      expect report.verdict == if is_member { entry.verdict } else { entry.published_verdict }
      expect report.published_verdict == entry.published_verdict
      expect report.reviews.size == if is_member { entry.reviews.size } else { 0 }
      expect report.reviews.all(review => entry.reviews.any((by, opinion) => {
        by.title == review.reviewer and opinion == review.details.opinion
      }))
    }
  }
}

fn check_list(client: TestClient, reader: Person?, model: Model) {
  [listed] = client.send(Server.evenings.list()) else panic("one evening is planned")
  expect listed.ruling == model.rulings.first()
  expect listed.turnout == Turnout { sites: 3, stage: model.stage_for(reader) }
}

type Steps = List<Step> where 20 <= it.size <= 40

// Generated steps seldom get this far by themselves: two sightings that are ready for a decision,
// with questions waiting.
const hearing: List<Step> = [
  :submit(:siti, :crescent),
  :relay(:maryam, :adi, :crescent),
  :review(:chair, 0, :accept, false),
  :review(:chair, 1, :reject, false),
  :judge(:chair, 0, :accepted),
  :judge(:chair, 1, :not_corroborated),
  :ask(:maryam, 0),
  :ask(:chair, 0),
  :ask(:maryam, 1),
]

test "the server takes just the steps that the rules allow, and shows each person their share" (
  steps: Steps,
) with scenarios {
  set_time_limit(5m)
  play(() => {
    chair = plan_tonight()
    clients = [
      observer_at(jakarta, "siti"),
      observer_at(jakarta, "adi"),
      observer_at(lagos, "bilal"),
      member("maryam"),
      chair,
    ]
    (start, minutes, opening): (Str, Int, List<Step>) =
      each(("17:30", 0, []), ("11:00", -390, []), ("17:30", 0, hearing))
    wait_until(start)
    var model = Model { minutes }
    for step in opening + steps {
      var is_accepted = true
      send(clients, model, step) catch refusal {
        expect refusal.kind is :invalid | :forbidden | :not_found
        is_accepted = false
      }

      is_allowed = model.apply(step)
      expect is_accepted == is_allowed
      for person in Person.all {
        check_board(clients[Int(person)], person, model)
        check_list(clients[Int(person)], person, model)
      }

      check_board(anonymous(), none, model)
      check_list(anonymous(), none, model)
    }
  })
}
