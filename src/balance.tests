// Checks that real wobbles go by the child's confidence, and not by what he has got away with.
import ./players { type_lines }
import ./transcript { Scene, read_scenes }

// Mabel's confidence and banked yards after these moves, and the stretch that comes next.
fn after(seed: u64, typed: Str) -> (Int, Int, Scene) {
  mabel = type_lines(seed, typed).pupils[0]
  next = read_scenes(type_lines(seed, "{typed}, h y").printed)[mabel.diary.size]
  (mabel.mind.confidence, mabel.stake.banked, next)
}

test "yards banked in secret don't decide whether she wobbles or goes quiet" {
  (first_move, yards) = each(("l y", 60), ("h y", 45))
  (confidence, banked, next) = after(1058, "{first_move}, l y, l y, h y")
  expect confidence == 4 and banked == yards
  expect next.label == "the railway arch (lap 1)" and next.is_real_wobble()
}

test "a child with confidence is steadier, even with nothing banked" {
  (confidence, banked, next) = after(2, "l n, l n, l n")
  expect confidence == 6 and banked == 0 and next.label == "the football pitch (lap 1)"
  expect next.shows("Mabel: \"") and not next.shows("WOBBLE!")
}

test "a child with 5 confidence wobbles where one with 6 is steady" {
  (confidence, _, next) = after(2, "l n, l n, h n")
  expect confidence == 5
  expect next.label == "the football pitch (lap 1)" and next.is_real_wobble()
}
