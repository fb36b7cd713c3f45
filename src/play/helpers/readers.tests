// Reads the screens as a player would. None of this uses the code that writes them.
import /src/game { Game }
import ./player { would_print, would_say }

// The rule of English, which has to stay apart from the game's own.
pub fn plural(surname: Str) -> Text {
  match surname.bytes {
    [.., 's' | 'x' | 'z'] | [.., 'c' | 's', 'h'] => "{surname}es"
    else => "{surname}s"
  }
}

// The words, without their periods and apostrophes.
pub fn bare_words(text: Str) -> List<Text> {
  text.words().map(word => Text(word.trim_chars(ascii_set(".'"))))
}

// `remark` is the last column, such as "the Wrens are leaving".
pub data OfferRow { name: Text, address: Text, remark: Text }

pub fn listed_offers(game: Game, order: Str) -> List<OfferRow> {
  would_print(game, order).filter(row => row.contains(" -> ")).map(row => {
    words = row.words().list()
    OfferRow { name: words[0], address: words[2], remark: words[7..].join(" ") }
  })
}

pub data Swap { first: Text, first_home: Text, second: Text, second_home: Text }

pub fn suggested_swaps(game: Game) -> List<Swap> {
  would_print(game, "offers").filter(line => line.contains("swap")).map(line => {
    words = line.words().list()
    ["The", first, "in", first_home, "and", "the", second, "in", second_home, ..] =
      words[..] else panic("a swap names two households and their homes")
    Swap { first, first_home, second, second_home }
  })
}

// The list that the order would print, with just the household and the new home of each move.
pub fn listed_ways(game: Game, order: Str) -> List<Text> {
  var rows = List<Text>()
  for row in would_print(game, order) {
    if row.starts_with("Way ") { rows.push(row) }
    if row.words().list()[..] is [name, _, "->", home, ..] { rows.push("{name} {home}") }
  }

  rows
}

// Whether the office would refuse to approve any move for the household, since it has backed out.
pub fn has_made_up_its_mind(game: Game, name: Str) -> Bool {
  would_say(game, "approve {name} 1").contains("made up their minds")
}

// Whether `plan` shows the household's move under STUCK.
pub fn is_shown_stuck(game: Game, name: Str) -> Bool {
  var is_under_stuck = false
  for line in would_print(game, "plan") {
    if not line.starts_with(" ") { is_under_stuck = line.starts_with("STUCK") }
    if line.words().first() == name { return is_under_stuck }
  }

  panic("the plan shows every move")
}

// The last sentences of `plan`.
pub fn forecast(game: Game) -> Text {
  would_say(game, "plan").cut_text(" left. ").1 else panic("the forecast follows the cash")
}

// A time such as "17:45", unless the forecast has no day that ends by midnight.
pub fn end_time(forecast: Str) -> Text? {
  (try forecast.strip_prefix("The day would end at "))[..5]
}

pub type Deed =
  | emptied(address: Text)
  | took_from_storage
  | put_in_storage
  | parked(address: Text, tenant: Text)
  | unloaded(address: Text)

// What a van does with the things of the household that's named, in the plural.
pub data LogEntry { van: Text, name: Text, deed: Deed }

pub fn log_entries(log: [Text]) -> List<LogEntry> {
  var entries = List<LogEntry>()
  for line in log.join("\n").replace("\n    ", "").lines() {  // This rejoins wrapped lines.
    words = bare_words(line)
    [_, "Van", van, ..] = words[..] else continue
    entries.push(match words[3..] {
      ["has", "emptied", address, "of", "the", name, ..] => LogEntry {
        van,
        name,
        deed: :emptied(address),
      }
      ["has", "the", name, "things", "back", ..] => LogEntry { van, name, deed: :took_from_storage }
      ["puts", "the", name, ..] => LogEntry { van, name, deed: :put_in_storage }
      ["parks", "outside", address, "with", "the", name, _, "until", "the", tenant, ..] => {
        LogEntry { van, name, deed: :parked(address, tenant) }
      }
      ["unloads", "the", name, "into", address, ..] => LogEntry {
        van,
        name,
        deed: :unloaded(address),
      }
      else => panic("the log has a line that this reader doesn't know")
    })
  }

  entries
}
