// Parses a line into a request. README.md lists the commands.
import ./classes { Class, Limits, SpacingRange }
import ./fields { Fields, parse_list }
import ./lane { Mode }
import ./rejection { Rejection }
import ./trucks { Declaration, max_steps, Pause, Position, Step, Truck }
import ./units { Kilograms, Kmh, max_axles, Name, Spacing, Speed, TruckId, WeighingNumber }
import ./yard { Order }

// How far one command may move the lane's clock.
pub type Advance = Duration where 0s <= it <= 24h

pub type Request = query(Query) | command(Command)

pub type Query =
  | classes
  | status
  | queue
  | weighing(WeighingNumber)
  | poll(after: WeighingNumber)
  | signals(WeighingNumber)
  | limits(WeighingNumber)
  | tolerance
  | auto_divert
  | yard
  | actions(WeighingNumber)

pub type Command =
  | put_class(Class)
  | remove_class(Name)
  | set_tolerance(Kilograms)
  | enqueue(Truck)
  | turn_back(TruckId)
  | advance(Advance)
  | reweigh(WeighingNumber)
  | release(WeighingNumber)
  | divert(WeighingNumber)
  | set_mode(Mode)
  | set_auto_divert(is_on: Bool)
  | yard_order(WeighingNumber, Order)

pub fn parse(line: [u8]) -> Request {
  if line.all(byte => byte is ' ' | '\t' | '\r') { fail Rejection.empty }

  text = line.utf8() else fail Rejection.unknown
  words = text.words().list()
  match words[..] {
    ["CLASS", name, ..] => :command(:put_class(parse_class(name, words[2..])))
    ["UNCLASS", name] => :command(:remove_class(parse_name(name)))
    ["CLASSES"] => :query(:classes)
    ["TOLERANCE"] => :query(:tolerance)
    ["TOLERANCE", weight] =>
      :command(:set_tolerance(parse_kilograms(weight) else fail Rejection.bad("weight")))
    ["TRUCK", plate, ..] => :command(:enqueue(parse_truck(plate, words[2..])))
    ["ADVANCE", ms] => :command(:advance(parse_advance(ms) else fail Rejection.bad("time")))
    ["REWEIGH", number] => :command(:reweigh(parse_number(number)))
    ["RELEASE", number] => :command(:release(parse_number(number)))
    ["DIVERT", number] => :command(:divert(parse_number(number)))
    ["BARRIER", mode] => :command(:set_mode(Mode.from_name(mode) else fail Rejection.bad("mode")))
    ["STATUS"] => :query(:status)
    ["QUEUE"] => :query(:queue)
    ["WEIGHING", number] => :query(:weighing(parse_number(number)))
    ["POLL", after] => :query(:poll(parse_number(after)))
    ["SIGNALS", number] => :query(:signals(parse_number(number)))
    ["LIMITS", number] => :query(:limits(parse_number(number)))
    ["AUTODIVERT"] => :query(:auto_divert)
    ["AUTODIVERT", "on"] => :command(:set_auto_divert(true))
    ["AUTODIVERT", "off"] => :command(:set_auto_divert(false))
    ["AUTODIVERT", _] => fail Rejection.bad("mode")
    ["YARD"] => :query(:yard)
    ["AMEND", number, ..] => :command(:yard_order(parse_number(number), parse_amend(words[2..])))
    ["RELOAD", number, ..] => :command(:yard_order(parse_number(number), parse_reload(words[2..])))
    ["RECALL", number] => :command(:yard_order(parse_number(number), :recall))
    ["TURNBACK", word] => :command(parse_turnback(word))
    ["ACTIONS", number] => :query(:actions(parse_number(number)))
    [word, ..] if is_command(word) => fail Rejection.args
    else => fail Rejection.unknown
  }
}

fn is_command(word: Str) -> Bool {
  word is "CLASS" | "UNCLASS" | "CLASSES" | "TRUCK" | "ADVANCE" | "STATUS" | "WEIGHING" | "POLL"
    | "SIGNALS" | "TOLERANCE" | "REWEIGH" | "RELEASE" | "DIVERT" | "BARRIER" | "AUTODIVERT" | "YARD"
    | "AMEND" | "RELOAD" | "RECALL" | "TURNBACK" | "ACTIONS" | "LIMITS" | "QUEUE"
}

fn parse_name(word: Str) -> Name { Name.of(word) else fail Rejection.bad("name") }

fn parse_number(word: Str) -> WeighingNumber {
  WeighingNumber(word.parse_digits(10) else fail Rejection.bad("number"))
}

// The word is an unweighed truck's id, or the number of a parked truck's weighing.
fn parse_turnback(word: Str) -> Command {
  id = word.strip_prefix("truck=") else return :yard_order(parse_number(word), :turnback)
  :turn_back(TruckId(id.parse_digits(10) else fail Rejection.bad("truck")))
}

fn parse_advance(text: Str) -> Advance? { Advance.of(Duration.from_ms(try text.parse_digits(10))) }

fn parse_kilograms(text: Str) -> Kilograms? { Kilograms.of(try text.parse_digits(10)) }

fn parse_spacing(text: Str) -> Spacing? { Spacing.of(try text.parse_digits(10)) }

// ## Classes

fn parse_class(name: Str, words: [Str]) -> Class {
  given = Fields(words, ["spacings", "gross", "axle", "tandem", "tridem"])
  spacings = given.required("spacings", text => parse_list(text, parse_spacing_range))
  if not (1 <= spacings.size < max_axles) { fail Rejection.bad("spacings") }

  limits = Limits {
    gross: given.required("gross", parse_kilograms),
    axle: given.required("axle", parse_kilograms),
    tandem: given.optional("tandem", parse_kilograms),
    tridem: given.optional("tridem", parse_kilograms),
  }

  Class { name: parse_name(name), spacings, limits }
}

fn parse_spacing_range(text: Str) -> SpacingRange? {
  (first, second) = text.cut('-')
  (low, high) = (try parse_spacing(first), try parse_spacing(try second))
  if low <= high { SpacingRange { low, high } } else { none }
}

// ## Trucks

fn parse_truck(plate: Str, words: [Str]) -> Truck {
  given = Fields(words, ["tare", "cargo", "axles", "spacings", "speed", "script"])
  axles = parse_axles(given)
  spacings = given.required("spacings", text => parse_list(text, parse_spacing))
  if spacings.size != axles.size - 1 { fail Rejection.bad("spacings") }

  script = given.optional("script", text => parse_list(text, parse_step)) else []
  if script.size > max_steps { fail Rejection.bad("script") }

  truck = Truck {
    plate: Name.of(plate) else fail Rejection.bad("plate"),
    declaration: parse_declaration(given),
    axles,
    spacings,
    speed: given.required("speed", parse_speed),
    script,
  }

  if not truck.stays_on_strips() { fail Rejection.bad("script") }
  truck
}

fn parse_axles(given: Fields) -> List<Kilograms> {
  axles = given.required("axles", text => parse_list(text, parse_kilograms))
  if not (2 <= axles.size <= max_axles) { fail Rejection.bad("axles") }
  axles
}

fn parse_declaration(given: Fields) -> Declaration {
  Declaration {
    tare: given.required("tare", parse_kilograms),
    cargo: given.required("cargo", parse_kilograms),
  }
}

fn parse_speed(text: Str) -> Speed? { Speed.of(try Kmh.read(text)) }

fn parse_step(text: Str) -> Step? {
  match text.cut(':') {
    ("to", some(position)) => :move_to(try Position.of(try position.parse_digits(10)))
    ("stop", some(ms)) => :stop(try Pause.of(Duration.from_ms(try ms.parse_digits(10))))
    ("speed", some(speed)) => :set_speed(try parse_speed(speed))
    else => none
  }
}

// ## Orders for a parked truck

fn parse_amend(words: [Str]) -> Order {
  :amend(parse_declaration(Fields(words, ["tare", "cargo"])))
}

fn parse_reload(words: [Str]) -> Order { :reload(parse_axles(Fields(words, ["axles"]))) }
