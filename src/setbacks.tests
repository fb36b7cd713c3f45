import ./fixtures { town_with }

test "about a third of wary movers back out, a sixth of new homes are late, and stayers never do" {
  town = town_with([0, 2])
  var rng = random.new(1), backed_out = 0, unfinished = 0
  for _ in 0..3_000 {
    for setback in draw(town, [town.homes[3]], edit rng) {
      match setback {
        :backed_out(id, _) => {
          expect id == 1
          backed_out += 1
        }
        :unfinished(home) => {
          expect home == town.homes[3]
          unfinished += 1
        }
      }
    }
  }

  expect 900 < backed_out < 1_100 and 420 < unfinished < 580
}
