// These tests look at town 1's first Monday.

fn id_of(game: Game, name: Str) -> HouseholdId {
  game.town.households.find_where(each => each.family.name == name) else panic("no such household")
}

// Each promise is a household's name and a home's number.
fn game_with(promises: [(Str, Size)]) -> Game {
  var game = Game.new(1)
  for (name, number) in promises {
    game.approve(id_of(game, name), copy game.town.homes[number - 1])
  }

  game
}

fn outline(game: Game, way: Way) -> Text {
  moves = way.moves.map(move => {
    "{game.town.households[move.household].family.name} {move.home.address()}"
  })

  kind = if way.is_circle() { "circle" } else { "chain" }
  "{moves.join(", ")}: {kind}, {way.grumbles_fewer} at {way.chance.percent()}%"
}

fn outlines(game: Game, name: Str) -> List<Text> {
  best(game, id_of(game, name)).map(way => outline(game, way))
}

test "ways go by worth, and on a tie by their home numbers" {
  expect outlines(game_with([("Wren", 16), ("Amari", 5), ("Bello", 6), ("Ueda", 10)]), "Nguyen")
    == [
      "Nguyen O13, Chen O14: circle, 3 at 83%",
      "Nguyen O13, Chen O15: chain, 3 at 83%",
      "Nguyen O13, Chen O17, Quill O14: circle, 3 at 67%",
      "Nguyen O13, Chen O17, Quill O15: chain, 3 at 67%",
      "Nguyen O13, Chen H3, Abbott O14: circle, 3 at 55%",
    ]
}

test "a way doesn't count if it would wait for a move that's stuck" {
  expect outlines(game_with([("Amari", 5), ("Patel", 6)]), "Bello").is_empty()
}

test "a way may close a circle through approved moves, whose risks it shares" {
  expect outlines(game_with([("Amari", 5), ("Patel", 6)]), "Wren")[2]
    == "Wren O17, Quill M9, Ueda M10, Bello M12: circle, 6 at 44%"
}

test "a way shares the risk of a new apartment, however far ahead" {
  var game = Game.new(1)
  home = game.build(:orchard, 3)
  game.approve(id_of(game, "Wren"), home)
  expect outlines(game, "Amari")
    == ["Amari H5: chain, 1 at 69%", "Amari H4, Tembo H5: chain, 1 at 46%"]
}

test "on Friday a way is certain, and has no more moves than there are approvals left" {
  var game = Game.new(1)
  _ = game.begin_friday()
  expect outlines(game, "Amari")
    == ["Amari H5, Wren O16: chain, 3 at 100%", "Amari H5, Wren O15: chain, 1 at 100%"]

  game.approve(id_of(game, "Chen"), copy game.town.homes[14])
  expect outlines(game, "Amari").is_empty()
}

test "a circle is listed once, from the lowest home of those that it helps" {
  var game = Game.new(22)
  listed = best(game, none).map(way => outline(game, way))
  expect listed.filter(way => way.contains("circle"))
    == ["Gupta H5, Sato M10, Abbott H4, Patel H3: circle, 5 at 64%"]
  expect outlines(game, "Sato")[0] == "Sato M10, Abbott H4, Patel H3, Gupta H5: circle, 5 at 64%"
}
