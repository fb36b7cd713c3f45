// Answers each line that the player types.
import ./commands { Command, Mistake }
import ./game { Game }
import ./screens
import ./wording { Lines, paragraph }

pub data Reply { lines: Lines, is_last: Bool = false }

pub fn respond(edit game: Game, line: Str) -> Reply {
  command = commands.parse(line) catch mistake {
    return Reply { lines: paragraph(explain_mistake(mistake)) }
  }

  Reply { lines: obey(edit game, command), is_last: command is :quit }
}

fn obey(edit game: Game, command: Command) -> Lines {
  match command {
    :requests => screens.requests(game.town)
    :homes => screens.homes(game.town)
    :help => screens.help()
    :quit => ["You leave the keys on the desk."]
  }
}

fn explain_mistake(mistake: Mistake) -> Text {
  match mistake {
    :unknown_verb => "That isn't a command. Type help for the list."
    :usage(verb) => "Type it like this: {verb.usage()}"
  }
}
