// What the tests of known answers share.
import deferred { Finding, Known }

pub type Source = accounts | regions | references

// A known answer's kind, key, finding and time.
pub type Row = (Source, Text, Finding<Text>, Int)

pub fn known_of(rows: [Row]) -> Known<Source, Text> {
  var known = Known<Source, Text>.new()
  for (kind, key, finding, time) in rows { known.add(kind, key, finding, time) }
  known
}

// Returns every answer, sorted by kind and then by key.
pub fn listed(known: Known<Source, Text>) -> List<Row> {
  known.answers
    .map((lookup, answer) => (lookup.kind, copy lookup.key, copy answer.finding, answer.time))
    .sorted_by(row => (Int(row.0), row.1[..]))
}
