// The rows that the server saves. A form shows the message that follows each `where`.
import time { Date, TimeOfDay }
import ../share/months { Month }
import ../share/site_status { Status }

pub type UserName = Text
  where not it.is_blank() and it.char_count() <= 100, "Enter a name of up to 100 characters."

pub type SiteName = Text
  where not it.is_blank() and it.char_count() <= 60, "Enter a name of up to 60 characters."

// Sites are numbered from 1. An id from `tx.new_id()` would count the changes that came before it,
// and so tell an observer that other sites had been reporting.
pub type SiteId = Int

// `zone` is a time zone's name, such as Africa/Johannesburg.
pub data Site { name: SiteName, zone: Text, is_retired: Bool = false }

// The range catches a Gregorian year that's typed by mistake.
pub type HijriYear = Int where 1400 <= it <= 1999, "Enter a Hijri year, such as 1448."
pub type GraceMinutes = Int where 0 <= it <= 240, "Allow from 0 to 240 minutes."

// `month` is the one that a sighting would begin. A site has `grace_minutes` after its viewing time
// to report, before it's overdue.
pub data Evening { month: Month, year: HijriYear, grace_minutes: GraceMinutes }

// One site's viewing time on one evening, by its own clock and as instants.
pub data Viewing { starts: TimeOfDay, ends: TimeOfDay, starts_at: Moment, ends_at: Moment }
  where starts_at < ends_at

pub type Note = Text where it.char_count() <= 1_000, "Keep this to 1,000 characters."
pub type Aid = naked_eye | binoculars | telescope

// `at` is by the site's own clock.
pub data Sighting { at: TimeOfDay, aid: Aid }

// `clear` means that the sky was clear and the crescent wasn't seen.
pub type Finding = seen(Sighting) | clear | cloud

pub data Withdrawal {
  by: Text,
  at: Moment,
  // How many had been published for the evening. It's none if this was saved before that was kept.
  decisions_before: Int? = none,
}

// A site's reports on an evening are numbered from 1, so a key says nothing of any other site's.
pub type ReportKey = (Date, SiteId, Int)

// Reports can't be erased and the chair has to read every sighting, so an observer who could send
// any number could put off the decision for good. This counts those that they've withdrawn.
pub const max_reports_an_evening = 10

// `entered_by` is the witness's own user id, unless a committee member entered the report for
// them, and so `is_relayed`.
pub data Report {
  finding: Finding,
  note: Note,
  witness: UserName,
  entered_by: Text,
  is_relayed: Bool,
  received_at: Moment,
  decisions_before: Int = 0,  // how many had been published for the evening when this arrived
  withdrawal: Withdrawal? = none,
  // This is none if it was phoned in, or saved before these were kept.
  witness_email: Text? = none,
  // If it was phoned in, the ids of those who then had the witness's name.
  witness_ids: List<Text> = [],
}

pub fn Report.stands(self) -> Bool { @withdrawal is none }
pub fn Report.is_sighting(self) -> Bool { @finding is :seen(_) }

pub fn Report.is_witnessed_by(self, user_id: Str) -> Bool {
  not @is_relayed and @entered_by == user_id
}

// A report's key, and then a committee member's user id.
pub type ReviewKey = (Date, SiteId, Int, Text)
pub type Opinion = accept | unsure | reject

// `earlier` has what this replaced after a decision, which may have rested on it. The oldest is
// first.
pub data Review { opinion: Opinion, reason: Note, earlier: List<EarlierReview> = [] }

pub data EarlierReview { opinion: Opinion, reason: Note, replaced_at: Moment }

pub type Message = Text
  where not it.is_blank() and it.char_count() <= 1_000, "Enter up to 1,000 characters."

// A sighting's key, and then a number from 1.
pub type QuestionKey = (Date, SiteId, Int, Int)

// `asked_by` and `written_by` are user ids.
pub data Question { text: Message, asked_by: Text, asked_at: Moment, answer: Answer? = none }

pub data Answer { text: Message, written_by: Text, answered_at: Moment }

// An answered question's key, and then the user id of whoever read the answer.
pub type AnswerReadingKey = (Date, SiteId, Int, Int, Text)

// Each case after the first is a reason for not accepting a sighting.
pub type Verdict = accepted | not_visible | did_not_fit | not_corroborated | witness_not_reached

// The month's first day is the day after the evening, or else the old month completes thirty days,
// and it's the day after that.
pub type Ruling = month_begins | thirty_days

pub type Statement = Text
  where not it.is_blank() and it.char_count() <= 4_000,
    "Enter a statement of up to 4,000 characters."

// A site as a decision saved it. `name` is none in one from before names were kept.
pub data AnnouncedSite { site_id: SiteId, status: Status, name: SiteName? = none }

// `sites` says where each site stood as this was published.
pub data Decision {
  ruling: Ruling,
  statement: Statement,
  chair_id: Text,
  chair_name: UserName,
  published_at: Moment,
  sites: List<AnnouncedSite>,
  // Those on the sightings that then stood. It's none in a decision from before there were any.
  verdicts: Map<ReportKey, Verdict>? = none,
}
