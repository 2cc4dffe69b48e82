// Finds the gap before a date. A gap is a run of spaces, tabs and no-break spaces.
import time { Date }

pub const date_size = 10  // YYYY-MM-DD

pub spec fn without_last_gap(text: [u8]) -> [u8] {
  claim result.size <= text.size and result == text[..result.size]
  claim every byte in text[result.size..] { byte is ' ' | '\t' or byte >= 128 }

  if text.ends_with(" ") or text.ends_with("\t") { return without_last_gap(text[..text.size - 1]) }
  if text.ends_with("\u{a0}") { return without_last_gap(text[..text.size - 2]) }
  text
}

pub spec fn without_last_date(text: [u8]) -> [u8]? {
  at = text.size - date_size
  if at < 0 or time.parsed_date(text[at..]) is none { return none }
  without_last_gap(text[..at])
}

// If the text ends in a readable date, returns what comes before that and any gap.
pub fn before_date(text: Str) -> Str? {
  claim never panics
  claim (result is none) == (without_last_date(text) is none)
  claim if result is some(lead) { without_last_date(text) == some(lead.bytes) }

  at = text.size - date_size
  if at < 0 or Date.parse(text.bytes[at..]) is none { return none }
  var lead = text[..at]
  while (lead.strip_suffix(" ") else lead.strip_suffix("\t") else lead.strip_suffix("\u{a0}"))
      is some(shorter) {
    invariant without_last_gap(lead) == without_last_gap(text.bytes[..at])

    lead = shorter
  }

  lead
}
