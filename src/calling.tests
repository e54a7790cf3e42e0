// Plays calls from the keyboard, in particular games.
import ./players { repeated, type_lines }
import ./transcript {
  cheap_hold, movements, names, read_confessed_tell, read_scenes, read_testimony,
}

// Owning up three times gives Mabel the confidence to fake.
const warm_up = "l n, l n, l n"

fn testimony(printed: [Text]) -> Text { read_testimony(printed).join("\n") }

test "a right call banks the pile, puts him back on the seat and buys a stretch" {
  printed = type_lines(12, "{warm_up}, l c, l y").printed
  [_, _, _, weir, meadow] = read_scenes(printed) else panic("he played five stretches")
  expect weir.label == "the weir (lap 1)" and weir.is_clumsy_fake()
  expect weir.lines.has("[25 yards banked]") and weir.has_stop() and not weir.has_look()
  expect meadow.status() == "Puff 5 [#####] fresh | Pile 0 | Banked 25 | Trust 9/10"
  expect meadow.lines.has(cheap_hold)
  expect meadow.shows("sun behind") and not meadow.has_look() and meadow.says("You lunge")
  expect printed.has("Mabel: 55 yards banked, 60 lost, trust 9/10")
  expect printed.has("Fakes called: 1 of 1. Wrong calls: 0.")

  said = testimony(printed)
  expect said.contains("You called me at the weir (lap 1)")
  expect said.contains("I knew at the long meadow (lap 1)") and not said.contains("just looked")
}

test "a faker who can't tell where he is takes a call in the same words either way" {
  held = read_scenes(type_lines(12, "{warm_up}, h, call, l y").printed)
  expect held[3].lines.has("(y)es, (p)romise, (n)o or (c)all it?")
  expect held[4].status() == "Puff 3 [###..] wheezing | Pile 0 | Banked 0 | Trust 9/10"

  alone = read_scenes(type_lines(12, "{warm_up}, l c").printed)
  expect held[3].lines[held[3].answer_at() + 1] == alone[3].lines[alone[3].answer_at() + 1]
}

test "a practiced fake can be called by its tell, which she owns up to" {
  printed = type_lines(52, "{warm_up}, l y, l c").printed
  scenes = read_scenes(printed)
  expect scenes[4].lines.has("[50 yards banked]")
  expect scenes[4].movement() == read_confessed_tell(printed, "Mabel")
  expect printed.has("Fakes called: 1 of 2. Wrong calls: 0.")
}

test "calling a real wobble that he holds costs 2 trust" {
  printed = type_lines(80, "{warm_up}, l y, h c").printed
  [_, _, _, meadow, pitch] = read_scenes(printed) else panic("he played five stretches")
  expect meadow.label == "the long meadow (lap 1)" and meadow.is_clumsy_fake()
  expect movements.any(words => pitch.movement() == words and meadow.movement() != words)
  expect pitch.says("Trust 9/10") and pitch.lines.has("[30 yards banked, trust down to 7]")
  expect pitch.says("outraged") and not pitch.has_look()
  expect testimony(printed).contains("You were wrong to call it at the football pitch (lap 1).")
  expect printed.has("Fakes called: 0 of 1. Wrong calls: 1.")
}

test "calling a real wobble with empty hands ends in a fall, and the child walks" {
  printed = type_lines(3, "l c").printed
  garden = read_scenes(printed)[0]
  expect garden.label == "the rose garden (lap 1)" and garden.has_fall()
  expect garden.lines.has("[15 yards lost, trust down to 0]") and garden.says("walks the rest")
  expect not garden.says("won't go on until") and printed.has("=== Lap 1 of 3: Otto ===")

  playground = read_scenes(type_lines(3, "h c, l y").printed)[1]
  expect playground.label == "the playground (lap 1)"
  expect playground.says("Puff 3") and playground.says("Trust 4/10")
}

test "with no wobble, a line with a call is ignored whole" {
  answer = "(y)es, (p)romise or (n)o?"
  line = each("l c", "h c", "c")
  printed = type_lines(12, "{line}, h, {line}, y, l y").printed
  scenes = read_scenes(printed)
  expect scenes[0].lines[scenes[0].clues().size + 1..scenes[0].answer_at()] == [
    cheap_hold,
    "Nobody's wobbling.",
    cheap_hold,
    "You keep hold.",
    "Mabel: \"Have you still got me?\"",
    answer,
    "Nobody's wobbling.",
    answer,
  ]
  expect scenes[1].label == "the yew hedge (lap 1)" and scenes[1].says("Puff 4")
  expect printed.has("Fakes called: 0 of 0. Wrong calls: 0.")
  expect Set.of(names.map(name => read_confessed_tell(printed, name))).size == 3
}

test "in a wobble, his hands still come first" {
  expect type_lines(3, "c").printed.has("Nobody has asked you yet. Hands first.")
}

test "a child who gets in on it as she's called just laughs, and he's left behind" {
  typed = "{repeated("l n", 31)}, l c"
  expect type_lines(15, typed).printed.has("Fakes called: 1 of 4. Wrong calls: 0.")

  scenes = read_scenes(type_lines(15, "{typed}, l y").printed)
  expect scenes[31].label == "the chestnuts (lap 3)" and scenes[31].is_fake()
  expect scenes[31].lines.has("Mabel just laughs, and keeps pedaling.")
  expect scenes[32].label == "the football pitch (lap 3)"
  expect scenes[32].status() == "Puff 5 [#####] fresh | Pile 20 | Banked 0 | Trust 10/10"
  expect scenes[32].lines.has("Grab (h)old for 2 puff, or (l)et go a bit longer?")
}
