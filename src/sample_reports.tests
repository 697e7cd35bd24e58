// Saved reports, for tests that run no server.
import time { TimeOfDay }
import ./records { Finding, Report, Sighting, Withdrawal }

pub const seen: Finding =
  :seen(Sighting { at: TimeOfDay { hour: 18, minute: 20, second: 0, ms: 0 }, aid: :naked_eye })

pub fn report_of(finding: Finding, by: Str = "omar") -> Report {
  Report {
    finding,
    note: "",
    witness: "Omar",
    entered_by: by,
    is_relayed: false,
    received_at: Moment.epoch(),
  }
}

pub fn withdrawn(report: Report, by: Str = "omar") -> Report {
  Report { ..report, withdrawal: Withdrawal { by, at: Moment.epoch() } }
}
