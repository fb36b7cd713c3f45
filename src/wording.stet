// Phrases and layout that several screens share.
import unicode
import unicode/wrapping
import ./day { Equipment }
import ./families { Family }
import ./homes { Home }
import ./street { Minute }
import ./stuck { would_be_stuck }
import ./town { HouseholdId, Town }

const line_width = 80

// A screen is a list of whole lines.
pub type Lines = List<Text>

pub fn paragraph(text: Str) -> Lines { hanging("", text) }

// Leaves a blank line between one paragraph and the next.
pub fn paragraphs(texts: [Text]) -> Lines { texts.map(text => paragraph(text)).join([""]) }

// Wraps the text into a column to the right of the label.
pub fn hanging(label: Str, text: Str) -> Lines {
  var lines = Lines()
  for at, row in wrapping.at_spaces(text, F64(line_width - label.size), word => F64(word.size)) {
    lines.push(if at == 0 { "{label}{row}" } else { " ".repeat(label.size) + row })
  }

  lines
}

pub fn columns(rows: [List<Text>]) -> Lines {
  unicode.format_table(rows, []).lines().map(line => "  {line}")
}

pub fn crowns(amount: Int) -> Text { amount.with_noun("crown") }

pub fn clock(minute: Minute) -> Text { "{(minute / 60).zero_pad(2)}:{(minute % 60).zero_pad(2)}" }

pub fn describe_equipment(equipment: Equipment) -> Text {
  match (equipment.vans, equipment.has_storage) {
    (0, false) => "no vans"
    (0, true) => "storage but no vans"
    (vans, false) => vans.with_noun("van")
    (vans, true) => "{vans.with_noun("van")} and storage"
  }
}

// A household as it's named in a sentence, after "the".
pub fn plural_name(town: Town, id: HouseholdId) -> Text { town.households[id].family.plural_name() }

// Whether a home is likely to come free for this mover, in words that follow "where".
pub fn describe_tenant(town: Town, mover: HouseholdId, home: Home) -> Text {
  if town.unfinished.has(home) { return "the builders are still at work" }
  id = town.tenant(home) else return "nobody lives"
  tenant = town.households[id]
  name = plural_name(town, id)
  if tenant.offer is not none {
    return "the {name} are {if would_be_stuck(town, mover, home) { "stuck" } else { "leaving" }}"
  }

  if tenant.grumbles() > 0 { "the {name} want to leave" } else { "the {name} are content" }
}

pub fn describe_staying(town: Town, id: HouseholdId) -> Text {
  "The {plural_name(town, id)} are staying in {town.households[id].home.address()}."
}

pub fn describe_promised(town: Town, id: HouseholdId, home: Home) -> Text {
  "{home.address()} is promised to the {plural_name(town, id)}."
}

pub fn describe_unfinished(home: Home) -> Text { "{home.address()} won't be finished in time." }

pub fn describe_size(home: Home) -> Text { home.rooms.with_noun("room") }

pub fn describe_needs(family: Family) -> Text {
  "{family.people.with_noun("room")} in {family.work.title}"
}

// What the family would hold against the home, which is nothing if it suits them.
pub fn complaints(family: Family, home: Home) -> Text {
  var parts = List<Text>()
  short = family.rooms_short(home)
  spare = family.rooms_spare(home)
  if short > 0 { parts.push("{short.with_noun("room")} short") }
  if spare > 0 { parts.push("{spare.with_noun("room")} spare") }
  if family.commute(home) == 1 { parts.push("a commute") }
  if family.commute(home) > 1 { parts.push("a long commute") }
  parts.join(", ")
}
