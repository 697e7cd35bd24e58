// Starts the server, which embeds the built page. Its settings are HOST, PORT, HOSTS, DATA,
// STET_BEHIND_PROXY, ADMIN_EMAIL, ADMIN_PASSWORD and those in mail_settings.stet.

import cores
import settings
import system
import server/backend
import server/built_page
import server/compression
import server/config
import server/earlier_pages
import server/http
import server/private_rows
import server/saved_state
import ./access
import ./decisions
import ./people
import ./questions
import ./reports
import ./reviews
import ./routes
import ./state { database }
import ./verdicts

// Only these can look inside a saved report, review, question or verdict. This doesn't cover a copy
// of what's in one.
claim never uses private_rows.read_as except [
  access.report,
  access.own_report,
  access.review,
  access.question,
  access.verdict,
  state.State.rules,
]

// Only these can tell whether a report exists. The first two claim that they give nothing of a
// sealed site's, the next two that they give only the user's own, and the fifth is for the
// committee.
claim never uses state.State.report_rows except [
  access.report,
  access.reports_at,
  access.own_report,
  access.own_reports,
  access.report_rows,
  state.State.rules,
]

// The same goes for a review or a mark as read, since each is of a sighting.
claim never uses state.State.review_rows except [
  access.review,
  access.review_keys,
  state.State.rules,
]

claim never uses state.State.reading_rows except [access.is_read_by, state.State.rules]

// The first two claim that they give nothing, except to the committee or the witness, and the third
// is for the committee.
claim never uses state.State.question_rows except [
  access.question,
  access.questions_on,
  access.question_keys,
  state.State.rules,
]

claim never uses state.State.answer_reading_rows except [
  access.is_answer_read_by,
  state.State.rules,
]

// This claims that only the committee gets a verdict from these rows.
claim never uses state.State.verdict_rows except [access.verdict, state.State.rules]

// The rules would let any of the committee's mutations fill in a silent site's report, or mark a
// sighting as read for the chair. These say that each takes a call that's meant for it.
claim never uses state.State.add_report except [reports.submit, reports.relay]
claim never uses state.State.put_report except [reports.withdraw]
claim never uses state.State.note_reading except [reviews.give, reviews.mark_read]
claim never uses state.State.add_question except [questions.ask]
claim never uses state.State.put_question except [questions.answer]
claim never uses state.State.put_verdict except [verdicts.record]

// The app never declares the month: no other mutation or job can add a decision.
claim never uses state.State.add_decision except [decisions.publish]

fn main() {
  system.private_file_modes()  // so that this machine's other users can't read what it saves
  host = settings.host("HOST") else "127.0.0.1"
  port = settings.port("PORT") else 8080
  routes.config().validate(host)  // so that a bad setting stops it before it upgrades the data
  var page = built_page.load()
  with saved_state.Store = database.open(state.store_options) {
    // After a deploy, a returning visitor then downloads only what has changed in the scripts.
    earlier_pages.remember(edit page, database.upload_folder().path)
    people.add_first_chair()

    // Up to four cores serve requests. They share what's provided above, and each has its own
    // copy of anything that's created inside this call (stet doc SERVICE.cores).
    cores.each(config.core_count(port), _ => {
      http.serve(
        host,
        port,
        routes.config(),
        routes.identify,
        backend.error_response,
        store: database.upkeep(),
        router => {
          routes.add(edit router)

          router.public_page("GET /*", page)
          router.health("/healthz", () => true)
        },
        order: compression.Gzipped(),
      )
    })
  }
}
