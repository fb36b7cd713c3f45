// Tells the story of moving day.
import ./day
import ./families { Family, Heirloom, Piece }
import ./street { Event, Street }
import ./town { Town }
import ./wording { Lines, clock, hanging, plural_name }

// `town` is as it was in the morning.
pub fn log(town: Town, street: Street) -> Lines {
  if street.log.is_empty() {
    return ["Nobody moves. The curtains twitch all day for nothing."]
  }

  var lines = entry(day.day_start, "Every lease in town ends. The yard opens its gates.")
  var remarked_on = List<Heirloom>()
  for event in street.log {
    var text = describe_event(town, event)
    heirloom = town.households[event.household].family.heirloom
    if event.action is :started_unloading(:home(_)) and not remarked_on.has(heirloom) {
      text += " {heirloom.arrival}"
      remarked_on.push(heirloom)
    }

    lines += entry(event.minute, text)
  }

  lines + entry(street.now, "The last bed is in, and every household has its key.")
}

fn entry(minute: Size, text: Str) -> Lines { hanging("  {clock(minute)}  ", text) }

fn describe_event(town: Town, event: Event) -> Text {
  van = "Van {event.van + 1}"
  name = plural_name(town, event.household)
  match event.action {
    :finished_loading(:home(home)) => {
      furniture = describe_furniture(town.households[event.household].family)
      "{van} has emptied {home.address()} of the {name}' {furniture}."
    }
    :finished_loading(:storage) => "{van} has the {name}' things back out of storage."
    :started_waiting(home) => {
      tenant = town.tenant(home) else panic("a van only waits for a home's old tenant")
      "{van} parks outside {home.address()} with the {name}' things, until the"
        + " {plural_name(town, tenant)} are out."
    }
    :started_unloading(:home(home)) => "{van} unloads the {name} into {home.address()}."
    :started_unloading(:storage) => {
      "{van} puts the {name}' things into storage. They wait in the cafe."
    }
  }
}

fn describe_furniture(family: Family) -> Text {
  kinds = family.furniture().chunks_by(piece => piece).map(same => count_pieces(same))
  "{kinds[..kinds.size - 1].join(", ")} and {kinds[kinds.size - 1]}"
}

fn count_pieces(same: [Piece]) -> Text {
  if same.size == 1 { same[0].title() } else { same.size.with_noun(same[0].title()) }
}
