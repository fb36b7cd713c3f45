// What the player can look at while planning.
import ./commands { Verb }
import ./town { Town }
import ./wording { Lines, columns, complaints, describe_needs, describe_size }

pub fn help() -> Lines { columns(Verb.all.map(verb => [verb.usage(), verb.summary])) }

pub fn homes(town: Town) -> Lines {
  var rows: List<List<Text>> = [["Home", "Size", "Tenant", "Wants", "Grumbles"]]
  for home in town.homes {
    var row: List<Text> = [home.address(), describe_size(home)]
    if town.tenant(home) is some(id) {
      household = town.households[id]
      row += [household.family.name, describe_needs(household.family), "{household.grumbles()}"]
    } else {
      row.push("(empty)")
    }

    rows.push(row)
  }

  columns(rows)
}

pub fn requests(town: Town) -> Lines {
  waiting = town.households.filter(household => household.grumbles() > 0)
  if waiting.is_empty() { return ["Nobody has asked to move."] }

  var rows: List<List<Text>> = [["Household", "Home", "Wants", "Grumbles"]]
  for household in waiting.sorted_by(each => (-each.grumbles(), each.home.number)) {
    rows.push([
      household.family.name,
      household.home.address(),
      describe_needs(household.family),
      "{household.grumbles()}: {complaints(household.family, household.home)}",
    ])
  }

  columns(rows)
}
