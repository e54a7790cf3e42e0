// Checks the course of whole games: laps, previews and what he is told.
import ./players { mixed_moves, play_moves, repeated, type_lines }
import ./transcript { read_scenes }

test "a pile that's left on the home straight is never banked" {
  played = play_moves(1, [:let_go_no])
  expect played.pupils.sum(rider => rider.stake.pile) == 75
  expect played.printed.any(line => line.contains("Those 75 yards will never be banked."))
  expect played.printed.any(line => line.starts_with("\"I know,\" says"))
}

test "the preview shows the stretch that does come next" (seed: u64) {
  var promised: Str? = none
  for line in play_moves(seed, mixed_moves(seed)).printed {
    if line.starts_with("Next: ") { promised = line.strip_prefix("Next: ") }
    if line.starts_with("--- ") and not line.starts_with("--- 1 of") {
      (place, rest) = (line.cut_text(": ").1 else "").cut_text(" (")
      expect promised == "{place} ({rest?.cut_text(" yards, ").1 else ""}"
    }
  }
}

test "he's never told that he did one thing when he did the other" {
  seed = u64(each(0..20))
  for scene in read_scenes(play_moves(seed, mixed_moves(seed)).printed) {
    held = patter.holding + ["You sprint", "You haul", "There's your hand", "finds you holding on"]
    alone = patter.coasting
      + ["Caught!", "slams both feet", "your empty hands", "I said WHOA", "You stroll"]
    untrue = if scene.is_alone() { held } else { alone }
    expect untrue.filter(words => scene.says(words)) == []
  }
}

test "a child who sulked starts the next lap with a biscuit, and he starts it with 4 puff" {
  printed = type_lines(3, "l c, {repeated("l n", 10)}").printed
  lap = printed[(printed.find("=== Lap 2 of 3: Mabel ===") else panic("she has a second lap"))..]
  expect lap[1..4] == [
    "Mabel climbs back on. You take hold of the seat, and of yourself.",
    "Mabel won't set off until you've handed over a biscuit.",
    "[trust up to 3]",
  ]
  expect lap.first_where(line => line.starts_with("Puff "))
    == "Puff 4 [####.] wheezing | Pile 0 | Banked 0 | Trust 3/10"
}
