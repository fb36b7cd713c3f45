// These tests play town 1, whose first lists are in the first test.

// Plays the lines in order, and returns the answer to the last.
fn answer(lines: [Str]) -> Text {
  var game = Game.new(1), last = ""
  for line in lines { last = respond(edit game, line).lines.join("\n") }
  last
}

test "requests are listed with the loudest first, and with what has been approved" {
  expect answer(["approve abbott o15", "requests"]) == """
      Household  Home  Wants               Grumbles           Approved
      Abbott     H3    2 rooms in Orchard  2: a long commute  O15
      Wren       H5    3 rooms in Orchard  2: a long commute
      Moreno     M7    2 rooms in Market   2: 1 room short
      Ueda       M9    3 rooms in Market   2: 1 room short
      Bello      M10   4 rooms in Market   2: 1 room short
      Chen       O13   2 rooms in Orchard  2: 1 room short
      Amari      H6    3 rooms in Harbor   1: 1 room spare
      Patel      M12   4 rooms in Harbor   1: a commute
      Nguyen     O14   1 room in Orchard   1: 1 room spare
      Quill      O17   2 rooms in Orchard  1: 1 room spare
    """
}

test "an approval says what it waits for and what it frees" {
  expect answer(["approve Wren O16"]) == "The Wrens are promised O16. That frees H5."
  expect answer(["approve amari h5"]).contains("where the Wrens want to leave but have no move")
  expect answer(["approve amaris 5", "approve wren 16"])
    == "The Wrens are promised O16. That frees H5 for the Amaris."
}

test "offers follow the vacancy down a chain" {
  expect not answer(["offers"]).contains("Amari")
  expect answer(["approve wren o16", "offers"])
    .contains("Amari      H6    H5   1 -> 0    the Wrens are leaving")
  expect answer(["approve wren o16", "offers o16"]) == "O16 is promised to the Wrens."
  expect answer(["offers varga"]) == "There's no other home that the Vargas would take."
}

test "a bad offer is refused with its reason" {
  expect answer(["approve wren h5"]) == "The Wrens already live in H5."
  expect answer(["approve wren h1"])
    == "The Wrens would rather stay than take H1: 2 rooms short, a long commute."
  expect answer(["approve wren o16", "approve ueda o16"]) == "O16 is promised to the Wrens."
}

test "canceling names whoever it leaves stuck" {
  expect answer(["approve wren o16", "approve amari h5", "cancel wren"])
    == "The Wrens will stay in H5. That leaves the Amaris stuck."
  expect answer(["cancel wren"]) == "The Wrens have no move to cancel."
}

test "a mistyped line is explained" {
  expect answer(["dance"]) == "That isn't a command. Type help for the list."
  expect answer(["approve wren"]) == "Type it like this: approve NAME HOME"
  expect answer(["approve nobody h1"]) == "No household has that name. Type homes for the list."
  expect answer([each("approve wren m16", "approve wren 0", "offers 99999999999999999999")])
    == "No home has that address. Type homes for the list."
}

const chain_of_two: List<Str> = ["approve wren o16", "approve amari h5"]
const swap: List<Str> = ["approve chen o14", "approve nguyen o13"]

test "the plan shows chains, circles and stuck moves" {
  expect answer(["plan"]) == "No moves are approved."
  expect answer(chain_of_two + swap + ["approve moreno m8", "plan"]) == """
    STUCK on M8, where the Eriksens are content:
      Moreno   M7  -> M8   grumbles 2 -> 0
    A chain of 2, from the vacancy at O16:
      Wren     H5  -> O16  grumbles 2 -> 0
      Amari    H6  -> H5   grumbles 1 -> 0
    A circle of 2, where the first load has to wait somewhere:
      Nguyen   O14 -> O13  grumbles 1 -> 0
      Chen     O13 -> O14  grumbles 2 -> 0
    """
}
