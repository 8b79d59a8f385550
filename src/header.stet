// Reads the fields of a message's header.

import zone
import extra/mime

// `get_all` would convert the values from a charset that the sender chose. A field that's cut off
// gives no value, since the start of an address may be someone else's.
pub fn raw_values(headers: mime.Headers, name: Str) -> List<List<u8>> {
  named = headers.fields().filter(field => field.name.equals_no_case_ascii(name))
  named.map(field => if field.raw.ends_with("\n") { field.unfolded_value() } else { [] })
}

pub fn message_ids(headers: mime.Headers, name: Str) -> List<Text> {
  mime.parse_message_ids(headers.get(name) else [])
}

// The start of the year 10000, from which on a time can't be written in the record.
const end_of_time = Moment.from_seconds(253_402_300_800)

// Each server puts its Received field above the others, so only the top one is ours. The sender
// may have written the rest, and the Date field.
pub fn receipt_time(headers: mime.Headers) -> Moment? {
  field = try headers.get("received")
  text = field.utf8_lossy()
  stamps = (try text.cut(';').1).split(';').list()

  // The last stamp may be the sender's text, in a comment that follows the server's.
  commented = stamps[..stamps.size - 1].filter(stamp => stamp.has('('))
  dates = (commented + stamps.last_items(1)).filter_map(stamp => date_in(stamp))
  moment = try (try dates.first()).moment()
  is_agreed = dates.all(date => date.moment() == moment)
  if is_agreed and Moment.epoch() <= moment < end_of_time { moment } else { none }
}

// Whatever a later comment holds, it can't hide the date. But a comment may be the date's zone.
fn date_in(stamp: Str) -> zone.ParsedTime? {
  date = zone.parse_email_date(stamp.cut('(').0.trim())
  if date?.moment() is not none { date } else { zone.parse_email_date(stamp.trim()) else date }
}

// See RFC 3834.
pub fn is_automatic(headers: mime.Headers) -> Bool {
  headers.get_all("auto-submitted").any(value => not value.equals_no_case_ascii("no"))
}
