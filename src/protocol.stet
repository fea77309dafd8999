// Parses a line into a request, and lays out a reply.
import ./arguments {
  density, heel, label, length, load, mark, mass, name, position, step, tolerance, torque,
}
import ./hull { Particulars, Row, Waterline }
import ./layout { columns }
import ./logbook { Pendulum }
import ./refusal { Refusal }
import ./survey { Item }
import ./units { Label, Length, Load, Mark, Name, Position, Tolerance }

pub type Request =
  | new(ship: Label)
  | open(key: Text)
  | command(Command)
  | deck
  | preview
  | report
  | help
  | blank
  | quit

// A command changes the test that's open.
pub type Command =
  | hull(Particulars)
  | row(Row)
  | drop_row(draft: Length)
  | afloat(Waterline)
  | item(Item)
  | drop_item(Name)
  | surveyed
  | weight(name: Name, start: Load)
  | drop_weight(Name)
  | pendulum(Pendulum)
  | drop_pendulum(Name)
  | tolerance(Tolerance)
  | begin
  | move(weight: Name, from: Position, to: Position)
  | read(step: Int, marks: List<Mark>)
  | strike(step: Int, remark: Label)
  | abandon(remark: Label)
  | finish

pub table Verb | arguments: Str                            | purpose: Str {
  new          | "<ship>"                                  | "start a test, and get its key"
  open         | "<key>"                                   | "return to a test, or join it"
  hull         | "<length> <breadth> <table-density>"      | "give the hull's particulars"
  row          | "<draft> <displacement> <KM> <LCB> <LCF> <MCT>" | "add a line of the flotation table"
  afloat       | "<aft-draft> <forward-draft> <density> <list>" | "say how she floats with the test weights aboard"
  remove       | "<item> <tonnes> <LCG> <TCG> <VCG>"       | "survey what doesn't belong aboard"
  add          | "<item> <tonnes> <LCG> <TCG> <VCG>"       | "survey what's missing"
  tank         | "<item> <tonnes> <LCG> <TCG> <VCG> <FSM>" | "survey a tank's contents"
  surveyed     | ""                                        | "say that the survey is complete"
  weight       | "<weight> <tonnes> <LCG> <TCG> <VCG>"     | "put a test weight in its starting place"
  pendulum     | "<pendulum> <length>"                     | "hang one, or correct its length"
  tolerance    | "<mm>"                                    | "set how far off the line a mark may be"
  drop         | "ROW|ITEM|WEIGHT|PENDULUM <which>"        | "take back an entry"
  begin        | ""                                        | "begin the moves"
  move         | "<weight> <from-TCG> <to-TCG>"            | "record a move across the deck"
  read         | "<step> <mm>..."                          | "give each pendulum's mark on its batten"
  strike       | "<step> <remark>"                         | "reject a reading yourself"
  abandon      | "<remark>"                                | "end this run with no result, to try again"
  preview      | ""                                        | "show the figures that FINISH would issue"
  finish       | ""                                        | "get the result, which is final"
  deck         | ""                                        | "show where the weights stand"
  report       | ""                                        | "show the whole test"
  help         | ""                                        | "list the commands"
  quit         | ""                                        | "hang up"
}

pub fn Verb.usage(self) -> Text { "{@name.upper_ascii()} {@arguments}".trim_end() }

const conventions: List<Text> = [
  "Lengths are in metres, weights in tonnes, densities in t/m3 and the list in degrees.",
  "The MCT is in t.m for a centimetre of trim, and the free surface moment (FSM) is in t.m.",
  "Measure forward from the aft perpendicular, up from the keel, and to starboard; port is negative.",
]

pub fn help() -> List<Text> {
  columns(Verb.all.map(verb => [verb.usage(), verb.purpose]), []) + conventions
}

// Returns whether the line begins with the letters NEW or OPEN, whatever follows them. A paste may
// put a byte order mark or an odd space in front, so anything outside ASCII is passed over.
pub fn names_a_test(line: [u8]) -> Bool {
  start = line.find_where(byte => byte < 128 and not byte.is_space()) else return false
  [Verb.new, Verb.open].any(verb => line[start..].starts_with_no_case_ascii(verb.name))
}

pub fn parse(line: [u8]) -> Request {
  text = line.utf8() else fail Refusal(:unknown, "that line isn't UTF-8")
  words = text.words().list()
  first = words.first() else return :blank
  verb = Verb.from_name(first.lower_ascii())
    else fail Refusal(:unknown, "there's no such command; HELP lists them")

  // A refusal may quote a word, and mustn't send control codes to a terminal.
  if not words.all(word => units.is_printable(word)) {
    fail Refusal(:usage, "that line has a control character")
  }

  match (verb, words[1..]) {
    (:new, [_, ..]) => :new(label(words[1..]))
    (:open, [key]) => :open(key.lower_ascii())
    (:deck, []) => :deck
    (:preview, []) => :preview
    (:report, []) => :report
    (:help, []) => :help
    (:quit, []) => :quit
    else => :command(parse_command(verb, words[1..]))
  }
}

fn parse_command(verb: Verb, words: [Str]) -> Command {
  match (verb, words) {
    (:hull, [long, wide, water]) =>
      :hull(Particulars { length: length(long), breadth: length(wide), density: density(water) })
    (:row, [draft, displacement, km, lcb, lcf, mct]) => :row(Row {
      draft: length(draft),
      displacement: mass(displacement),
      km: length(km),
      lcb: position(lcb),
      lcf: position(lcf),
      mct: torque(mct),
    })
    (:afloat, [aft, forward, water, list]) => :afloat(Waterline {
      aft: length(aft),
      forward: length(forward),
      density: density(water),
      list: heel(list),
    })
    (:remove, [item, tonnes, lcg, tcg, vcg]) =>
      :item(Item { name: name(item), kind: :remove, load: load(tonnes, lcg, tcg, vcg) })
    (:add, [item, tonnes, lcg, tcg, vcg]) =>
      :item(Item { name: name(item), kind: :add, load: load(tonnes, lcg, tcg, vcg) })
    (:tank, [item, tonnes, lcg, tcg, vcg, fsm]) =>
      :item(Item { name: name(item), kind: :tank(torque(fsm)), load: load(tonnes, lcg, tcg, vcg) })
    (:surveyed, []) => :surveyed
    (:weight, [weight, tonnes, lcg, tcg, vcg]) => :weight(name(weight), load(tonnes, lcg, tcg, vcg))
    (:pendulum, [pendulum, long]) =>
      :pendulum(Pendulum { name: name(pendulum), length: length(long) })
    (:drop, [kind, which]) => match kind.lower_ascii() {
      "row" => :drop_row(length(which))
      "item" => :drop_item(name(which))
      "weight" => :drop_weight(name(which))
      "pendulum" => :drop_pendulum(name(which))
      else => fail Refusal(:usage, "write {verb.usage()}")
    }
    (:tolerance, [millimetres]) => :tolerance(tolerance(millimetres))
    (:begin, []) => :begin
    (:move, [weight, from, to]) => :move(name(weight), position(from), position(to))
    (:read, [number, _, ..]) => :read(step(number), words[1..].map(word => mark(word)))
    (:strike, [number, _, ..]) => :strike(step(number), label(words[1..]))
    (:abandon, [_, ..]) => :abandon(label(words))
    (:finish, []) => :finish
    else => fail Refusal(:usage, "write {verb.usage()}")
  }
}

pub data Answer { summary: Text, details: List<Text> = [] }

pub fn Answer.new(summary: Str) -> Answer { Answer { summary } }

pub fn ok(answer: Answer) -> Text {
  // Each detail, such as a line of the report, goes out whole.
  claim every detail in answer.details { result.contains("  {detail}\n") }

  "OK {answer.summary}\n" + answer.details.map(detail => "  {detail}\n").join("")
}

pub fn refused(refusal: Refusal) -> Text { "ERR {refusal.code.name} {refusal.message}\n" }
