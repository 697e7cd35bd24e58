// What the committee finds of each sighting. A chair records it, and nothing here works one out
// from the reviews.
import calls { Edit }
import server/backend { Staff }
import ./access
import ./records { Verdict }
import ./reports { ReportId }
import ./state { State }

// The edit begins from none if the sighting has no verdict yet.
export mutation record(
  staff: Staff,
  edit db: State,
  id: ReportId,
  change: Edit<Verdict?>,
) -> Verdict? {
  claim if succeeds {
    db.verdict_rows().differs_only_at((old db).verdict_rows(), id.row_key())
      and access.saved_verdict(db.verdict_rows(), id.row_key()) == result
  }

  (chair, key) = (access.as_chair(staff), id.row_key())
  reports.check_stands(reports.find_sighting(db, chair, id))
  if access.review_keys(db, chair, key).is_empty() {
    fail calls.invalid("That sighting has to be reviewed before it gets a verdict.")
  }

  verdict = change.over(access.verdict(db, chair, key))
    else fail calls.invalid("Choose the committee's verdict.", field: "verdict")
  db.put_verdict(key, verdict)
  verdict
}
