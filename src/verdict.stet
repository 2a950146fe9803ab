// What a batch concludes about a record.

pub type Verdict = valid | invalid(List<Problem>)

// Something that's known to be wrong with a field.
pub data Problem { field: Text, message: Text }
