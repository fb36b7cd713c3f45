// Reads what the player types.
import unicode

pub table Verb | operands: Str | summary: Str {
  requests     | ""            | "list who wants to move, and why"
  homes        | ""            | "list every home and who lives in it"
  help         | ""            | "show this list"
  quit         | ""            | "leave the game"
}

pub fn Verb.usage(self) -> Text { "{@name} {@operands}".trim() }

pub type Command = requests | homes | help | quit

pub type Mistake = unknown_verb | usage(Verb)

pub fn parse(line: Str) -> Command {
  lower = unicode.lower(line)
  words = lower.words().list()
  first = words.first() else fail Mistake.unknown_verb
  verb = Verb.from_name(first) else fail Mistake.unknown_verb
  match (verb, words[1..]) {
    (:requests, []) => :requests
    (:homes, []) => :homes
    (:help, []) => :help
    (:quit, []) => :quit
    else => fail Mistake.usage(verb)
  }
}
