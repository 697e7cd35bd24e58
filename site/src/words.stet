// How the page words what the server sends.
import ../../src/evenings { EveningDetails }

pub fn month(evening: EveningDetails) -> Text { "{evening.month.title} {evening.year}" }

pub fn zone(name: Str) -> Text { name.replace("_", " ") }
