// Answers each line that the player types.
import ./calendar
import ./commands { Command }
import ./confirmations
import ./day { Equipment }
import ./game { Game }
import ./plan_screen
import ./refusals { explain_mistake, explain_refusal }
import ./screens
import ./wording { Lines, paragraph }

pub data Reply { lines: Lines, is_last: Bool = false }

pub fn respond(edit game: Game, line: Str) -> Reply {
  command = commands.parse(line, game.town) catch mistake {
    return Reply { lines: paragraph(explain_mistake(mistake)) }
  }

  lines = obey(edit game, command) catch refusal { paragraph(explain_refusal(game, refusal)) }
  Reply { lines, is_last: command is :quit or game.record.is_complete() }
}

fn obey(edit game: Game, command: Command) -> Lines {
  match command {
    :requests => screens.requests(game)
    :homes => screens.homes(game.town)
    :suggested_offers => screens.suggested_offers(game)
    :offers_to_household(id) => screens.offers_to_household(game, id)
    :offers_of_home(home) => screens.offers_of_home(game, home)
    :ways(first) => {
      game.list_ways(first)
      plan_screen.way_list(game, first)
    }
    :take_way(number) => {
      game.take_way(number)
      confirmations.way_taken(game, number)
    }
    :approve(id, home) => {
      game.approve(id, home)
      confirmations.approved(game, id, home)
    }
    :cancel(id) => {
      is_day_longer = game.cancel(id)
      confirmations.canceled(game, id, is_day_longer)
    }
    :build(district, rooms) => {
      home = game.build(district, rooms)
      confirmations.work_started(game, home)
    }
    :unbuild => {
      called_off = game.unbuild()
      confirmations.work_stopped(game, called_off)
    }
    :vans(vans) => {
      game.hire(Equipment { ..game.arranged.equipment, vans })
      plan_screen.outlook(game)
    }
    :storage(has_storage) => {
      game.hire(Equipment { ..game.arranged.equipment, has_storage })
      plan_screen.outlook(game)
    }
    :plan => plan_screen.plan(game)
    :next => calendar.advance(edit game)
    :help => screens.help()
    :quit => screens.farewell()
  }
}
