// Checks that every wobble can be read from what's printed.
import ./players { Moves, Played, mixed_moves, play_moves }
import ./transcript { Scene, names, read_confessed_tell, read_scenes }

fn audit(played: Played) {
  expect Set.of(names.map(name => read_confessed_tell(played.printed, name))).size == 3
  for rider in played.pupils {
    name = rider.child.title
    tell = read_confessed_tell(played.printed, name)
    scenes = read_scenes(played.printed).filter(scene => scene.name == name)
    for index, turn in rider.diary {
      scene = scenes[index]
      expect scene.is_fake() == (turn.manner == :faking)
      expect scene.is_real_wobble() == (turn.manner == :wobbling)
      expect (scene.movement() == tell) == scene.is_fake()
    }
  }
}

test "a fake shows the tell that the child owns up to, and no real wobble does" (
  seed: u64,
  moves: Moves,
) {
  audit(play_moves(seed, moves))
}

test "so it is in long and varied games" {
  seed = u64(each(0..40))
  audit(play_moves(seed, mixed_moves(seed)))
}

test "real wobbles show the other two by chance, and not by turns" {
  var repeats = 0, changes = 0
  for seed in 0..100 {
    scenes = read_scenes(play_moves(u64(seed), [:hold_yes]).printed)
    for name in names {
      real = scenes.filter(scene => scene.name == name and scene.is_real_wobble())
      for index in 1..real.size {
        if real[index].movement() == real[index - 1].movement() {
          repeats += 1
        } else {
          changes += 1
        }
      }
    }
  }

  expect repeats > changes * 2 / 3 and changes > repeats * 2 / 3
}
