import ./players { Move, Moves, StretchIndex, mixed_moves, play_moves, play_typed, type_lines }
import ./transcript { read_scenes }

fn expect_one_child_knows(pupils: [Pupil]) {
  expect pupils.count(each => each.mind.stage == :in_on_it) == 1
  expect pupils.count(each => each.mind.stage == :learning) == 2
}

test "however he plays, exactly one child ends up knowing" (seed: u64, moves: Moves) {
  expect_one_child_knows(play_moves(seed, moves).pupils)
}

test "that goes for a father with only one idea, too" {
  expect_one_child_knows(play_moves(u64(each(0..10)), [each(Move.all)]).pupils)
}

test "and for one who drinks" (seed: u64, moves: Moves, tea_from: StretchIndex) {
  expect_one_child_knows(play_moves(seed, moves, tea_from: tea_from).pupils)
}

test "even if he saves his tea for the home straight, and holds on whenever he can" {
  seed = u64(each(0..20))
  tea_from = read_scenes(play_moves(seed, [:hold_yes]).printed).size - each(1..=3)
  expect_one_child_knows(play_moves(seed, [:hold_yes], tea_from: tea_from).pupils)
}

test "a pile that's left on the home straight is never banked" {
  played = play_moves(1, [:let_go_no])
  expect played.pupils.sum(rider => rider.stake.pile) == 75
  expect played.printed.any(line => line.contains("Those 75 yards will never be banked."))
  expect played.printed.any(line => line.starts_with("\"I know,\" says"))
}

test "the preview shows the stretch that does come next" (seed: u64) {
  var promised: Str? = none
  for line in play_moves(seed, mixed_moves(seed)).printed {
    if line.starts_with("Next: ") { promised = line.strip_prefix("Next: ") }
    if line.starts_with("--- ") and not line.starts_with("--- 1 of") {
      (place, rest) = (line.cut_text(": ").1 else "").cut_text(" (")
      expect promised == "{place} ({rest?.cut_text(" yards, ").1 else ""}"
    }
  }
}

test "he's never told that he did one thing when he did the other" {
  seed = u64(each(0..20))
  for scene in read_scenes(play_moves(seed, mixed_moves(seed)).printed) {
    held = patter.holding + ["You sprint", "You haul", "There's your hand", "finds you holding on"]
    alone = patter.coasting
      + ["Caught!", "slams both feet", "your empty hands", "I said WHOA", "You stroll"]
    untrue = if scene.is_alone() { held } else { alone }
    expect untrue.filter(words => scene.says(words)) == []
  }
}

test "the child who knows doesn't turn round at the bench, even if he has the puff for a lunge" {
  typed = "l y, h n, h y, l n, l n, h y, h p, l p, l p, l p, l p, h y, l y, l y, h n, l y, l p, "
    + "l y, l y, h p, l y, l y, l n, l p"
  scene = read_scenes(play_typed(91, typed).printed)[23]
  expect scene.says("almost singing") and scene.says("Puff 5") and scene.says("[90 yards banked]")
  expect not scene.says("helmet turns")
}

test "nor does she wait there just when he has let go, somewhere that she couldn't tell" {
  opening = "h p, l p, l p, l y, h y, h p, l y, h y, h y, l y, l y, h n, h y, l y, h y, l p, h y, "
    + "l n, h p, l n, l p, l n, l y, l y, l y, l y, h y, h n, h y, l y, l p, l y, h n, l y, h y"
  alone = read_scenes(play_typed(44, "{opening}, l y").printed)[35]
  held = read_scenes(play_typed(44, "{opening}, h y").printed)[35]
  expect alone.label == "the weir (lap 3)" and alone.says("facing front")
  expect not held.is_alone()
  expect held.says("facing front")
}

test "a child who sulked starts the next lap with a biscuit, and he starts it with 4 puff" {
  printed = type_lines(3, "l c" + ", l n".repeat(10))
  lap = printed[(printed.find("=== Lap 2 of 3: Mabel ===") else panic("she has a second lap"))..]
  expect lap[1..4] == [
    "Mabel climbs back on. You take hold of the seat, and of yourself.",
    "Mabel won't set off until you've handed over a biscuit.",
    "[trust up to 3]",
  ]
  expect lap.first_where(line => line.starts_with("Puff "))
    == "Puff 4 [####.] wheezing | Pile 0 | Banked 0 | Trust 3/10"
}
