// Holds the game to a session that's written out.
import ./game { Game }
import ./session

// Plays the lines that begin with "> ", and expects each to be answered by the lines below it.
// Those that begin with ">> " only set the scene, and their answers are left out.
pub fn expect_session(seed: Int, transcript: Str) {
  var game = Game.new(seed), shown = List<Text>()
  for line in transcript.lines() {
    order = line.strip_prefix("> ") else line.strip_prefix(">> ") else continue
    reply = session.respond(edit game, order)
    shown.push(line)
    if line.starts_with("> ") { shown += reply.lines }
  }

  expect shown.join("\n") == transcript
}
