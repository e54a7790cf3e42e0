// Checks that he's put back on the seat once a child has seen his empty hands.
import ./players { Moves, mixed_moves, play_moves, type_lines }
import ./transcript { Scene, cheap_hold, names, read_scenes }

const demand = "Mabel won't go on until you've got hold of the seat again."

// The last two things that were printed on a stretch, apart from blank lines.
fn Scene.ending(self) -> List<Text> { copy @lines.filter(line => line != "").last_items(2) }

// This is for a game that was played to its end. It returns the stretches that put him back.
fn audit_putting_back(printed: [Text]) -> List<Scene> {
  scenes = read_scenes(printed)
  var put_back = List<Scene>()
  for index, scene in scenes {
    next = scenes.get(index + 1) else break
    if next.says("--- 1 of ") { continue }

    expect (next.says("grab the seat.") or next.says("hands to yourself"))
      == scene.leaves_him_behind()
    if not scene.shows_empty_hands() { continue }

    expect scene.ending()[1] == "{scene.name} won't go on until you've got hold of the seat again."
    put_back.push(scene)
  }

  expect printed.count(line => line.contains("won't go on until")) == put_back.size
  put_back
}

test "he's put back just when a child has seen his empty hands, and rides on" (
  seed: u64,
  moves: Moves,
) {
  _ = audit_putting_back(play_moves(seed, moves).printed)
}

test "he's put back in long and varied games, whoever saw his empty hands and however" {
  var put_back = List<Scene>()
  for seed in 0..40 {
    put_back += audit_putting_back(play_moves(u64(seed), mixed_moves(u64(seed))).printed)
  }

  for name in names {
    for sight in ["Caught!", "slams both feet", "keels gently over"] {
      expect put_back.any(scene => scene.name == name and scene.says(sight))
    }
  }
}

test "after a fall he's put back on the seat, and letting go is a fresh secret" {
  scenes = read_scenes(type_lines(3, "l y, l y").printed)
  expect scenes[0].has_fall()
  expect scenes[0].ending() == ["[15 yards lost, trust down to 4]", demand]
  expect scenes[1].label == "the playground (lap 1)" and scenes[1].says("Puff 5")
  expect scenes[1].lines.has(cheap_hold)
  expect scenes[1].lines.has("One finger at a time, you let go.")
}

test "after a catch he has only to keep hold, which banks nothing" {
  scenes = read_scenes(type_lines(12, "l y, h y, l y").printed)
  expect scenes[0].says("Caught!")
  expect scenes[0].ending() == ["[30 yards lost, trust down to 4]", demand]
  expect scenes[1].lines.has("You keep hold.")
  expect scenes[2].label == "the sundial (lap 1)"
  expect scenes[2].status() == "Puff 4 [####.] wheezing | Pile 0 | Banked 0 | Trust 4/10"
}

test "owning up puts him back on the seat" {
  scenes = read_scenes(type_lines(16, "l n, h y").printed)
  expect scenes[0].ending() == ["[25 yards lost, trust up to 7]", demand]
  expect scenes[1].label == "the sundial (lap 1)" and scenes[1].lines.has(cheap_hold)
}

test "once he's put back, the puff that he got for letting go is enough to hold on with" {
  scenes = read_scenes(type_lines(0, "h p, h p, h y, l y, h y").printed)
  expect scenes[3].label == "the rose garden (lap 1)" and scenes[3].has_fall()
  expect scenes[3].says(demand)
  expect scenes[4].label == "the yew hedge (lap 1)" and scenes[4].says("Puff 1")
  expect scenes[4].lines.has(cheap_hold) and scenes[4].lines.has("You keep hold.")
}

test "a child who sulks doesn't ask him to take hold" {
  falls = read_scenes(type_lines(0, "l p, l y, l y").printed).filter(scene => scene.has_fall())
  expect falls.map(scene => scene.label) == ["the railway arch (lap 1)", "the duck pond (lap 1)"]
  expect falls[0].says(demand)
  expect falls[1].says("trust down to 0") and falls[1].says("walks the rest of the way")
  expect not falls[1].says(demand)
}

test "a child who catches him on a ride's last stretch doesn't ask him to take hold" {
  printed = type_lines(1, "h y, h y, h y, h y, l y").printed
  last = read_scenes(printed)[4]
  expect last.says("Caught!") and last.says("brakes at the bench")
  expect not printed.has(demand)
}
