// Parses a line into a request, and lays out a reply.
import ./layout { columns }
import ./refusal { Refusal }
import ./units { Label }

pub type Request = new(ship: Label) | open(key: Text) | help | quit

table Verb | arguments: Str | purpose: Str {
  new      | "<ship>"       | "start a test, and get its key"
  open     | "<key>"        | "return to a test, or join it"
  help     | ""             | "list the commands"
  quit     | ""             | "hang up"
}

fn Verb.usage(self) -> Text { "{@name.upper_ascii()} {@arguments}".trim_end() }

pub fn help() -> List<Text> {
  columns(Verb.all.map(verb => [verb.usage(), verb.purpose]), [])
}

pub fn parse(line: [u8]) -> Request {
  text = line.utf8() else fail Refusal(:unknown, "that line isn't UTF-8")
  words = text.words().list()
  verb = Verb.from_name((words.first() else "").lower_ascii())
    else fail Refusal(:unknown, "there's no such command; HELP lists them")
  match (verb, words[1..]) {
    (:new, [_, ..]) => :new(parse_label(words[1..]))
    (:open, [key]) => :open(key.lower_ascii())
    (:help, []) => :help
    (:quit, []) => :quit
    else => fail Refusal(:usage, "write {verb.usage()}")
  }
}

fn parse_label(words: [Str]) -> Label {
  Label.of(words.join(" "))
    else fail Refusal(:usage, "a name or a remark is 1 to 120 bytes of printable text")
}

pub data Answer { summary: Text, details: List<Text> = [] }

pub fn ok(answer: Answer) -> Text {
  "OK {answer.summary}\n" + answer.details.map(detail => "  {detail}\n").join("")
}

pub fn refused(refusal: Refusal) -> Text { "ERR {refusal.code.name} {refusal.message}\n" }
