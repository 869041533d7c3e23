// Parses a line into a request. README.md lists the commands.
import ./classes { Class, Limits, SpacingRange }
import ./fields { Fields, parse_list }
import ./rejection { Rejection }
import ./units { Kilograms, max_axles, Name, Spacing }

pub type Request = query(Query) | command(Command)

pub type Query = | classes

pub type Command = put_class(Class) | remove_class(Name)

pub fn parse(line: [u8]) -> Request {
  text = line.utf8() else fail Rejection.unknown
  words = text.words().list()
  match words[..] {
    ["CLASS", name, ..] => :command(:put_class(parse_class(name, words[2..])))
    ["UNCLASS", name] => :command(:remove_class(parse_name(name)))
    ["CLASSES"] => :query(:classes)
    [word, ..] if is_command(word) => fail Rejection.args
    else => fail Rejection.unknown
  }
}

fn is_command(word: Str) -> Bool { word is "CLASS" | "UNCLASS" | "CLASSES" }

fn parse_name(word: Str) -> Name { Name.of(word) else fail Rejection.bad("name") }

fn parse_kilograms(text: Str) -> Kilograms? { Kilograms.of(try text.parse_digits(10)) }

fn parse_spacing(text: Str) -> Spacing? { Spacing.of(try text.parse_digits(10)) }

// ## Classes

fn parse_class(name: Str, words: [Str]) -> Class {
  given = Fields(words, ["spacings", "gross", "axle", "tandem", "tridem"])
  spacings = given.required("spacings", text => parse_list(text, parse_spacing_range))
  if not (1 <= spacings.size < max_axles) { fail Rejection.bad("spacings") }

  limits = Limits {
    gross: given.required("gross", parse_kilograms),
    axle: given.required("axle", parse_kilograms),
    tandem: given.optional("tandem", parse_kilograms),
    tridem: given.optional("tridem", parse_kilograms),
  }

  Class { name: parse_name(name), spacings, limits }
}

fn parse_spacing_range(text: Str) -> SpacingRange? {
  (first, second) = text.cut('-')
  (low, high) = (try parse_spacing(first), try parse_spacing(try second))
  if low <= high { SpacingRange { low, high } } else { none }
}
