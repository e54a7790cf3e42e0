import ./players { Move, Moves, play_moves }

fn expect_one_child_knows(pupils: [Pupil]) {
  expect pupils.count(each => each.mind.stage == :in_on_it) == 1
  expect pupils.count(each => each.mind.stage == :learning) == 2
}

test "however he plays, exactly one child ends up knowing" (seed: u64, moves: Moves) {
  expect_one_child_knows(play_moves(seed, moves).pupils)
}

test "that goes for a father with only one idea, too" {
  expect_one_child_knows(play_moves(u64(each(0..10)), [each(Move.all)]).pupils)
}

test "a pile that's left on the home straight is never banked" {
  played = play_moves(1, [:let_go_no])
  expect played.pupils.sum(rider => rider.stake.pile) == 75
  expect played.printed.any(line => line.contains("Those 75 yards will never be banked."))
  expect played.printed.any(line => line.starts_with("\"I know,\" says"))
}
