// Checks which child is chosen and ends up in on it, and what that child does then, in whole games.
import ./players { Move, Moves, StretchIndex, mixed_moves, play_moves, repeated, type_lines }
import ./transcript { read_scenes }

fn expect_one_child_in_on_it(pupils: [Pupil]) {
  expect pupils.count(each => each.mind.stage == :in_on_it) == 1
  expect pupils.count(each => each.mind.stage == :learning) == 2
}

test "however he plays, exactly one child ends up in on it" (seed: u64, moves: Moves) {
  expect_one_child_in_on_it(play_moves(seed, moves).pupils)
}

test "exactly one child ends up in on it if he makes the same move all afternoon" {
  expect_one_child_in_on_it(play_moves(u64(each(0..10)), [each(Move.all)]).pupils)
}

test "exactly one child ends up in on it wherever he drinks" (
  seed: u64,
  moves: Moves,
  tea_from: StretchIndex,
) {
  expect_one_child_in_on_it(play_moves(seed, moves, tea_from: tea_from).pupils)
}

test "exactly one child ends up in on it if he holds on, and saves his tea for the home straight" {
  seed = u64(each(0..20))
  tea_from = read_scenes(play_moves(seed, [:hold_yes]).printed).size - each(1..=3)
  expect_one_child_in_on_it(play_moves(seed, [:hold_yes], tea_from: tea_from).pupils)
}

test "Otto does the same, whatever Mabel thinks of her father" {
  (twentieth, mabel_trust) = each(("l n", "Trust 10/10"), ("l y", "Trust 8/10"))
  printed = type_lines(20, "{repeated("l n", 19)}, {twentieth}, {repeated("l n", 28)}").printed
  scenes = read_scenes(printed)
  expect scenes[30].name == "Mabel" and scenes[30].status().ends_with(mabel_trust)

  chestnuts = scenes[35]
  expect chestnuts.name == "Otto" and chestnuts.label == "the chestnuts (lap 3)"
  expect chestnuts.has_look() and not chestnuts.says("I know")
  expect printed.has("=== The home straight: Mabel ===")
  expect printed.has("Otto: 0 yards banked, 315 lost, trust 10/10")
}

test "Otto wins a tie with Winnie, though she's the more trusting" {
  expect type_lines(213, repeated("l y", 37)).printed.has("=== The home straight: Otto ===")
}

test "the most confident is chosen, though she's the youngest and the least trusting" {
  expect type_lines(14, repeated("l y", 33)).printed.has("=== The home straight: Winnie ===")
}

// Returns whether there was a tie. Quitting as the last lap begins shows how confident they were.
fn expect_right_child_chosen(seed: u64, moves: Moves, tea_from: Int? = none) -> Bool {
  played = play_moves(seed, moves, tea_from: tea_from)
  two_laps = read_scenes(played.printed).count(scene => scene.lap is some(1 | 2))
  rivals = play_moves(seed, moves, two_laps, tea_from).pupils
  most = rivals.map(each => each.mind.confidence).max()
  tied = ["Mabel", "Otto", "Winnie"].filter(
    name => rivals.any(each => each.child.title == name and each.mind.confidence == most)
  )

  expect played.printed.filter(line => line.starts_with("=== The home straight"))
    == ["=== The home straight: {tied[0]} ==="]
  expect played.pupils.all(each => (each.mind.stage == :in_on_it) == (each.child.title == tied[0]))
  tied.size > 1
}

test "the chosen child is always the eldest of the most confident" (
  seed: u64,
  moves: Moves,
  tea_from: StretchIndex?,
) {
  _ = expect_right_child_chosen(seed, moves, tea_from)
}

test "the eldest of the most confident is chosen in long and varied games, where ties are common" {
  var ties = 0
  for seed in 0..100 {
    if expect_right_child_chosen(u64(seed), mixed_moves(u64(seed))) { ties += 1 }
  }

  expect ties >= 10
}

test "a child who's in on it doesn't turn round at the bench, even if he could lunge" {
  typed = "l y, h n, h y, l n, l n, h y, h p, l p, l p, l p, l p, h y, l y, l y, h n, l y, l p, "
    + "l y, l y, h p, l y, l y, l n, l p"
  scene = read_scenes(type_lines(91, typed).printed)[23]
  expect scene.says("almost singing") and scene.says("Puff 5") and scene.says("[90 yards banked]")
  expect not scene.says("helmet turns")
}

test "a child who's in on it waits at the bench whether or not he has let go" {
  opening = "h p, l p, l p, l y, h y, h p, l y, h y, h y, l y, l y, h n, h y, l y, h y, l p, h y, "
    + "l n, h p, l n, l p, l n, l y, l y, l y, l y, h y, h n, h y, l y, l p, l y, h n, l y, h y"
  alone = read_scenes(type_lines(44, "{opening}, l y").printed)[35]
  held = read_scenes(type_lines(44, "{opening}, h y").printed)[35]
  expect alone.label == "the weir (lap 3)" and alone.says("facing front")
  expect not held.is_alone()
  expect held.says("facing front")
}

test "on the home straight, Otto goes by the windows and not by what he's told" {
  printed = type_lines(0, "{repeated("l n", 45)}, h n, l n, h y").printed
  [.., orangery, palm_house, pavilion] = read_scenes(printed) else panic("he played to the end")
  expect orangery.label == "the orangery" and orangery.says("\"I think you have,\" says Otto")
  expect palm_house.label == "the palm house" and palm_house.says("\"I know,\" says Otto")
  expect pavilion.lines.has("[25 yards banked]")
  expect pavilion.says("\"Thanks for holding on,\" says Otto")

  score_at = printed.find("=== The score ===") else panic("there's always a score")
  expect printed[score_at - 2] == "Otto: \"I like hearing you answer.\""
}
