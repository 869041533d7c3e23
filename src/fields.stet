// Reads the `key=value` words of a request, which may come in any order.
import ./rejection { Rejection }

pub type Fields { values: Map<Text, Text> }

// A key that isn't listed is rejected, so that a misspelled limit can't be taken for no limit.
pub fn Fields.new(words: [Str], keys: [Str]) -> Fields {
  var values = Map<Text, Text>()
  for word in words {
    (key, some(value)) = word.cut('=') else fail Rejection.args
    if not keys.has(key) { fail Rejection.args }
    if values.has(key) { fail Rejection.bad(key) }
    values[key] = value
  }

  Fields { values }
}

pub fn Fields.optional<T: Owned>(self, key: Str, parse: fn(Str) -> T?) -> T? {
  text = try @values.get(key)
  value = parse(text) else fail Rejection.bad(key)
  some(value)
}

pub fn Fields.required<T: Owned>(self, key: Str, parse: fn(Str) -> T?) -> T {
  @optional(key, parse) else fail Rejection.bad(key)
}

// Reads items that are separated by commas. Returns none if any of them is bad.
pub fn parse_list<T: Owned>(text: Str, parse: fn(Str) -> T?) -> List<T>? {
  var items = List<T>()
  for item in text.split(',') { items.push(try parse(item)) }
  items
}
