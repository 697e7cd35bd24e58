// The ruling is the chair's, but one that goes against the verdicts has to be confirmed. The
// decision screen and the server's refusal say why in the same words.

pub table why_to_confirm(begins_month: Bool, has_accepted_sighting: Bool) -> Str? {
  true  | false => "This ruling begins the month with no accepted sighting."
  false | true  => "This ruling completes thirty days despite an accepted sighting."
  _     | _     => none
}
