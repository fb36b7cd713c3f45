// What's proved about two orders in a row. The game never calls this.
part of game

// Building an apartment and calling it straight off changes nothing, except that building ends the
// list.
pub fn unbuild_undoes_build(before: Game, district: District, rooms: Rooms) -> ProofOnly<Bool> {
  claim succeeds and result

  var game = copy before
  _ = game.build(district, rooms) catch _ { return proof_only(identical(game, before)) }
  _ = game.unbuild()
  proof_only(identical(game, Game { ..before, listed: [] }))
}
