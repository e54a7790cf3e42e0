// Checks that every wobble can be read from what's printed.
import ./players { Moves, Played, mixed_moves, play_moves, type_lines }
import ./transcript { Scene, names, read_confessed_tell, read_scenes }

// The heading gives the yards, the light and the sound, and then any hazard or windows.
fn Scene.has_hazard(self) -> Bool { @lines[0].count(", ") == 3 and not @shows(", windows)") }

fn audit_wobbles(played: Played) {
  expect Set.of(names.map(name => read_confessed_tell(played.printed, name))).size == 3
  for rider in played.pupils {
    name = rider.child.title
    tell = read_confessed_tell(played.printed, name)
    scenes = read_scenes(played.printed).filter(scene => scene.name == name)
    for index, turn in rider.diary {
      scene = scenes[index]
      expect scene.is_fake() == (turn.manner == :fake_wobble)
      expect scene.is_real_wobble() == (turn.manner == :real_wobble)
      expect (scene.movement() == tell) == scene.is_fake()
    }

    for index, fake in scenes.filter(scene => scene.is_fake()) {
      expect fake.is_clumsy_fake() == (index == 0)
      expect fake.has_hazard() == (index > 0)
    }
  }
}

test "a father who remembers each child's clumsy fake reads every wobble rightly" (
  seed: u64,
  moves: Moves,
) {
  audit_wobbles(play_moves(seed, moves))
}

test "every wobble can be read in long and varied games" {
  seed = u64(each(0..40))
  audit_wobbles(play_moves(seed, mixed_moves(seed)))
}

test "real wobbles show the other two tells by chance, and not by turns" {
  var repeats = 0, changes = 0
  for seed in 0..100 {
    scenes = read_scenes(play_moves(u64(seed), [:hold_yes]).printed)
    for name in names {
      real = scenes.filter(scene => scene.name == name and scene.is_real_wobble())
      for index in 1..real.size {
        if real[index].movement() == real[index - 1].movement() {
          repeats += 1
        } else {
          changes += 1
        }
      }
    }
  }

  expect repeats > changes * 2 / 3 and changes > repeats * 2 / 3
}

test "practiced fakes and real wobbles are worded alike, in every way that there is" {
  var practiced = Set<Text>(), real = Set<Text>()
  for seed in 0..250 {
    for scene in read_scenes(play_moves(u64(seed), [:hold_yes]).printed) {
      if not scene.shows("WOBBLE!") or scene.is_clumsy_fake() { continue }
      words = scene.clues()[scene.clues().size - 1].replace(scene.name, "NAME")
      if scene.is_fake() { practiced.add(words) } else { real.add(words) }
    }
  }

  expect practiced == real and real.size == 36
}

test "a child's second fake is at a hazard, with the feet off the pedals and the same tell" {
  scenes = read_scenes(type_lines(52, "l n, l n, l n, l y, l y").printed)
  expect scenes[3].label == "the bandstand (lap 1)" and scenes[3].is_clumsy_fake()
  expect scenes[4].label == "the football pitch (lap 1)" and not scenes[4].shows("pedaling")
  expect scenes[4].movement() == scenes[3].movement()
}
