// Plays the game as a player does, by typing orders and reading the answers.
import /src/game { Game }
import /src/session

// Every order in every test here goes through this, so every answer has to fit the screen.
pub fn say(edit game: Game, order: Str) -> List<Text> {
  lines = session.respond(edit game, order).lines
  expect not lines.is_empty() and lines.all(each => each.size <= 80 and not each.contains("\n"))
  lines
}

// These try the order on a copy of the game.
pub fn would_print(take game: Game, order: Str) -> List<Text> { say(edit game, order) }
pub fn would_say(game: Game, order: Str) -> Text { would_print(game, order).join(" ") }

// What can be seen of the game now, and after the next two times that the player goes on.
pub fn future(take game: Game) -> List<Text> {
  ["requests", "plan", "offers", "next", "next"].flat_map(order => {
    if game.record.is_complete() { [] } else { say(edit game, order) }
  })
}

// A moment in a scripted game. Playing on from a scene leaves it as it was.
pub type Scene { game: Game, pub readonly last_answer: Text = "" }

pub fn in_town(seed: Int) -> Scene { Scene { game: Game.new(seed) } }

pub fn Scene.after(self, orders: [Str]) -> Scene {
  var scene = copy self
  for order in orders { scene.last_answer = say(edit scene.game, order).join("\n") }
  scene
}

pub fn Scene.answer(self, order: Str) -> Text { @after([order]).last_answer }

// Plays the lines that begin with "> ", and expects each to be answered by the lines below it.
pub fn Scene.expect_session(self, transcript: Str) {
  var scene = copy self, shown = List<Text>()
  for line in transcript.lines() {
    order = line.strip_prefix("> ") else continue
    scene = scene.after([order])
    shown += [line, scene.last_answer]
  }

  expect shown.join("\n") == transcript
}
