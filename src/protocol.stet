// Parses a line into a request. README.md lists the commands.
import ./classes { Class, Limits, SpacingRange }
import ./fields { Fields, parse_list }
import ./lane { Mode }
import ./rejection { Rejection }
import ./trucks { Declaration, max_steps, Pause, Position, Step, Truck }
import ./units { Kilograms, Kmh, max_axles, Name, Spacing, Speed, TruckId, WeighingNumber }
import ./yard { Order }

// How far one command may move the lane's clock.
pub type Advance = Duration where 0s <= it <= 24h

pub type Request = query(Query) | command(Command)

pub type Query =
  | classes
  | status
  | queue
  | weighing(WeighingNumber)
  | poll(after: WeighingNumber)
  | signals(WeighingNumber)
  | limits(WeighingNumber)
  | tolerance
  | auto_divert
  | yard
  | actions(WeighingNumber)

pub type Command =
  | put_class(Class)
  | remove_class(Name)
  | set_tolerance(Kilograms)
  | enqueue(Truck)
  | withdraw(TruckId)  // `TURNBACK truck=ID`, which takes out a truck that hasn't been weighed.
  | advance(Advance)
  | reweigh(WeighingNumber)
  | release(WeighingNumber)
  | divert(WeighingNumber)
  | set_mode(Mode)
  | set_auto_divert(is_on: Bool)
  | yard_order(WeighingNumber, Order)

pub fn parse(line: [u8]) -> Request {
  if line.all(byte => byte is ' ' | '\t' | '\r') { fail Rejection.empty }

  text = line.utf8() else fail Rejection.unknown
  words = text.words().list()
  verb = words.first() else fail Rejection.unknown
  args = words[1..]

  // Only the verb decides whether a line is `unknown`, since that closes the connection.
  match verb {
    "CLASS" => :command(:put_class(parse_class(args)))
    "UNCLASS" => :command(:remove_class(parse_name(only_word(args))))
    "CLASSES" => bare_query(:classes, args)
    "TOLERANCE" if args.is_empty() => :query(:tolerance)
    "TOLERANCE" => :command(:set_tolerance(parse_tolerance(only_word(args))))
    "TRUCK" => :command(:enqueue(parse_truck(args)))
    "ADVANCE" => :command(:advance(parse_advance(only_word(args)) else fail Rejection.bad("time")))
    "REWEIGH" => :command(:reweigh(only_number(args)))
    "RELEASE" => :command(:release(only_number(args)))
    "DIVERT" => :command(:divert(only_number(args)))
    "BARRIER" =>
      :command(:set_mode(Mode.from_name(only_word(args)) else fail Rejection.bad("mode")))
    "STATUS" => bare_query(:status, args)
    "QUEUE" => bare_query(:queue, args)
    "WEIGHING" => :query(:weighing(only_number(args)))
    "POLL" => :query(:poll(only_number(args)))
    "SIGNALS" => :query(:signals(only_number(args)))
    "LIMITS" => :query(:limits(only_number(args)))
    "AUTODIVERT" if args.is_empty() => :query(:auto_divert)
    "AUTODIVERT" => :command(:set_auto_divert(parse_on_or_off(only_word(args))))
    "YARD" => bare_query(:yard, args)
    "AMEND" => :command(parse_amend(args))
    "RELOAD" => :command(parse_reload(args))
    "RECALL" => :command(:yard_order(only_number(args), :recall))
    "TURNBACK" => :command(parse_turnback(only_word(args)))
    "ACTIONS" => :query(:actions(only_number(args)))
    else => fail Rejection.unknown
  }
}

// ## How many words a verb takes

fn bare_query(query: Query, args: [Str]) -> Request {
  if not args.is_empty() { fail Rejection.args }
  :query(query)
}

fn first_word(args: [Str]) -> Str { args.first() else fail Rejection.args }

fn only_word(args: [Str]) -> Str {
  [word] = args else fail Rejection.args
  word
}

fn only_number(args: [Str]) -> WeighingNumber { parse_number(only_word(args)) }

// ## Single words

fn parse_name(word: Str) -> Name { Name.of(word) else fail Rejection.bad("name") }

fn parse_number(word: Str) -> WeighingNumber {
  WeighingNumber(word.parse_digits(10) else fail Rejection.bad("number"))
}

// The word is an unweighed truck's id, or the number of a parked truck's weighing.
fn parse_turnback(word: Str) -> Command {
  id = word.strip_prefix("truck=") else return :yard_order(parse_number(word), :turnback)
  :withdraw(TruckId(id.parse_digits(10) else fail Rejection.bad("truck")))
}

fn parse_tolerance(word: Str) -> Kilograms {
  parse_kilograms(word) else fail Rejection.bad("weight")
}

fn parse_on_or_off(word: Str) -> Bool {
  match word {
    "on" => true
    "off" => false
    else => fail Rejection.bad("mode")
  }
}

fn parse_advance(text: Str) -> Advance? { Advance.of(Duration.from_ms(try text.parse_digits(10))) }

fn parse_kilograms(text: Str) -> Kilograms? { Kilograms.of(try text.parse_digits(10)) }

fn parse_spacing(text: Str) -> Spacing? { Spacing.of(try text.parse_digits(10)) }

// ## Classes

fn parse_class(args: [Str]) -> Class {
  name = first_word(args)
  given = Fields(args[1..], ["spacings", "gross", "axle", "tandem", "tridem"])
  spacings = given.required("spacings", text => parse_list(text, parse_spacing_range))
  if not (1 <= spacings.size < max_axles) { fail Rejection.bad("spacings") }

  limits = Limits {
    gross: given.required("gross", parse_kilograms),
    axle: given.required("axle", parse_kilograms),
    tandem: given.optional("tandem", parse_kilograms),
    tridem: given.optional("tridem", parse_kilograms),
  }

  Class { name: parse_name(name), spacings, limits }
}

fn parse_spacing_range(text: Str) -> SpacingRange? {
  (first, second) = text.cut('-')
  (low, high) = (try parse_spacing(first), try parse_spacing(try second))
  if low <= high { SpacingRange { low, high } } else { none }
}

// ## Trucks

fn parse_truck(args: [Str]) -> Truck {
  plate = first_word(args)
  given = Fields(args[1..], ["tare", "cargo", "axles", "spacings", "speed", "script"])
  axles = parse_axles(given)
  spacings = given.required("spacings", text => parse_list(text, parse_spacing))
  if spacings.size != axles.size - 1 { fail Rejection.bad("spacings") }

  script = given.optional("script", text => parse_list(text, parse_step)) else []
  if script.size > max_steps { fail Rejection.bad("script") }

  truck = Truck {
    plate: Name.of(plate) else fail Rejection.bad("plate"),
    declaration: parse_declaration(given),
    axles,
    spacings,
    speed: given.required("speed", parse_speed),
    script,
  }

  if not truck.stays_on_strips() { fail Rejection.bad("script") }
  truck
}

fn parse_axles(given: Fields) -> List<Kilograms> {
  axles = given.required("axles", text => parse_list(text, parse_kilograms))
  if not (2 <= axles.size <= max_axles) { fail Rejection.bad("axles") }
  axles
}

fn parse_declaration(given: Fields) -> Declaration {
  Declaration {
    tare: given.required("tare", parse_kilograms),
    cargo: given.required("cargo", parse_kilograms),
  }
}

fn parse_speed(text: Str) -> Speed? { Speed.of(try Kmh.read(text)) }

fn parse_step(text: Str) -> Step? {
  match text.cut(':') {
    ("to", some(position)) => :move_to(try Position.of(try position.parse_digits(10)))
    ("stop", some(ms)) => :stop(try Pause.of(Duration.from_ms(try ms.parse_digits(10))))
    ("speed", some(speed)) => :set_speed(try parse_speed(speed))
    else => none
  }
}

// ## Orders for a parked truck

fn parse_amend(args: [Str]) -> Command {
  number = parse_number(first_word(args))
  :yard_order(number, :amend(parse_declaration(Fields(args[1..], ["tare", "cargo"]))))
}

fn parse_reload(args: [Str]) -> Command {
  number = parse_number(first_word(args))
  :yard_order(number, :reload(parse_axles(Fields(args[1..], ["axles"]))))
}
