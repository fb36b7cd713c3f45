// Holds README.md's example to what the game does.
import ./helpers/player { in_town }
import ./helpers/scenes { chain_of_two }

const readme: [u8] = embed "../../README.md"

test "the year in README.md runs as shown" {
  text = readme.utf8() else panic("README.md is text")
  example = text.split_text("```").get(1) else panic("README.md has a fenced example")
  expect example.contains("SATURDAY")
  in_town(1).expect_session(example.trim())
}

test "the way that README.md names makes its first two promises" {
  expect in_town(1).after(["ways amari", "take 3"]).answer("plan")
    == in_town(1).after(chain_of_two).answer("plan")
}
