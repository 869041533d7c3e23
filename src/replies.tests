// Picks fields out of the server's replies, for the tests that use the protocol's text.

// Returns the value of that field in each of the reply's lines that has it.
pub fn values_of(key: Str, reply: Str) -> List<Text> {
  reply.words().filter_map(word => word.strip_prefix("{key}=").map(value => Text(value)))
}

pub fn value_of(key: Str, line: Str) -> Text? { values_of(key, line).first() }

pub fn without_time(line: Str) -> Text { line.cut_text(" time=").0 }
