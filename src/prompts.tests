// Answers the prompts in their own words.
import ./players { type_lines }
import ./transcript { read_scenes }

const out_of_breath = "You're too out of breath for that. Type help for the rules."

test "a wobble can be called with \"call it\", once his hands have chosen" {
  expect type_lines(3, "call it").has("Nobody has asked you yet. Hands first.")

  [garden] = read_scenes(type_lines(3, "h, call it")) else panic("he played one stretch")
  expect garden.name == "Mabel" and garden.says("That was a REAL one!")
  expect garden.lines.has("[trust down to 4]")
}

test "or on the same line as his grip" {
  [_, _, _, weir] = read_scenes(type_lines(12, "l n, l n, l n, let go call it")) else {
    panic("he played four stretches")
  }

  expect weir.label == "the weir (lap 1)" and weir.has_stop() and weir.says("You stroll")
  expect weir.lines.has("[25 yards banked]")
}

test "from behind, he can grab hold or let go a bit longer" {
  (typed, result) = each(
    ("grab hold, y", "[25 yards banked, trust up to 10]"),
    ("Grab  HOLD yes", "[25 yards banked, trust up to 10]"),
    ("let go a bit longer y", "[40 yards lost, trust down to 6]"),
  )

  garden = read_scenes(type_lines(1, "h y, h y, h y, l y, {typed}")).get(4)
  expect garden?.label == "the rose garden (lap 1)" and garden?.lines.has(result) == true
}

test "the prompts' words are refused where their letters are" {
  expect type_lines(12, each("call it", "l call it")).has("Nobody's wobbling.")
  expect type_lines(12, "h, grab hold")
    .has("Your hands have made their choice. Now it needs an answer.")
}

test "a scrap of a choice isn't a choice" {
  expect type_lines(12, each("it", "call it it", "a bit longer")).has(out_of_breath)
}
