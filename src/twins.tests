// Plays an afternoon twice, with one secret choice changed. Until a child could have told the two
// apart, everything that the children say and do has to be the same, word for word.
import ./mind { Habit }
import ./patter
import ./players { Move, Moves, Played, StretchIndex, mixed_moves, play_moves }
import ./transcript { Scene, read_scenes, read_testimony }

table other_grip(move: Move) -> Move {
  :hold_yes       => :let_go_yes
  :hold_promise   => :let_go_promise
  :hold_no        => :let_go_no
  :hold_call      => :let_go_call
  :let_go_yes     => :hold_yes
  :let_go_promise => :hold_promise
  :let_go_no      => :hold_no
  :let_go_call    => :hold_call
}

fn Scene.question(self) -> Str { @lines[@answer_at() - 1] }

// Returns none if the line is only about him.
fn Scene.reaction(self) -> Str? {
  line = @lines[@answer_at() + 1]
  if patter.holding.has(line) or patter.coasting.has(line) { none } else { line }
}

fn look_or_sound_different(a: Scene, b: Scene, habit: Habit) -> Bool {
  is_heard = habit == :listens and a.shows(", hushed")
  if is_heard and a.wind() != b.wind() { return true }

  a.is_alone() != b.is_alone()
    and (a.shows(", windows)")
      or a.is_real_wobble()
      or (a.is_fake() and a.shows(", hushed"))
      or (habit == :checks_shadow and a.shows(", sun behind"))
      or (is_heard and a.wind() == "wheezing"))
}

// Returns the stretches that were ridden with a different grip, and nobody the wiser.
fn compare(played: Played, twin: Played) -> List<Scene> {
  var unnoticed = List<Scene>()
  (scenes, twin_scenes) = (read_scenes(played.printed), read_scenes(twin.printed))
  for index, a in scenes {
    b = twin_scenes[index]
    expect a.name == b.name and a.label == b.label
    expect a.clues() == b.clues()
    expect a.question() == b.question()
    if look_or_sound_different(a, b, played.habit_of(a.name)) { return unnoticed }

    expect a.has_look() == b.has_look()
    if a.has_look() and a.is_alone() != b.is_alone() { return unnoticed }

    expect a.reaction() == b.reaction()
    expect a.has_wait() == b.has_wait()
    if a.is_alone() != b.is_alone() { unnoticed.push(a) }
    if a.is_stranded() != b.is_stranded() { return unnoticed }
  }

  expect scenes.size == twin_scenes.size
  expect read_testimony(played.printed) == read_testimony(twin.printed)
  unnoticed
}

fn play_twin(seed: u64, moves: Moves, changed: Int, quit_after: Int? = none) -> Played {
  var twin_moves = List.filled_by(48, index => moves[index % moves.size])
  twin_moves[changed] = other_grip(twin_moves[changed])
  play_moves(seed, twin_moves, quit_after)
}

test "no child acts on a secret" (seed: u64, moves: Moves, changed: StretchIndex) {
  _ = compare(play_moves(seed, moves), play_twin(seed, moves, changed))
}

test "no child acts on a secret, whichever stretch it's on" {
  seed = u64(each(0..8))
  moves = mixed_moves(seed)
  played = play_moves(seed, moves)
  var unnoticed = List<Scene>()
  for changed in 0..48 {
    unnoticed += compare(played, play_twin(seed, moves, changed))
  }

  // The comparison would be empty if it always stopped at the change.
  expect unnoticed.size >= 5
}

test "no child notices the flask" (seed: u64, moves: Moves, tea_from: StretchIndex) {
  _ = compare(play_moves(seed, moves), play_moves(seed, moves, tea_from: tea_from))
}

test "no child mentions the flask over ice cream, straight after a swig" {
  seed = u64(each(0..4))
  moves = mixed_moves(seed)
  for tea_from in 0..48 {
    quit_after = tea_from + 1
    _ = compare(play_moves(seed, moves, quit_after), play_moves(seed, moves, quit_after, tea_from))
  }
}

test "a faker who can't hear whether he came running carries on the same either way" {
  var unnoticed = List<Scene>()
  for seed in 0..12 {
    played = play_moves(u64(seed), [:hold_yes])
    for index, scene in read_scenes(played.printed) {
      if scene.is_fake() {
        unnoticed += compare(played, play_twin(u64(seed), [:hold_yes], index))
      }
    }
  }

  expect unnoticed.count(scene => scene.is_fake() and scene.shows(", noisy")) >= 5
}

// Few secrets last a whole game, so this goes for ice cream straight after the one that's changed.
fn compare_up_to(seed: u64, moves: Moves, changed: Int) -> List<Scene> {
  quit_after = changed + 1
  compare(play_moves(seed, moves, quit_after), play_twin(seed, moves, changed, quit_after))
}

test "no child repeats a secret over ice cream" (seed: u64, moves: Moves, changed: StretchIndex) {
  _ = compare_up_to(seed, moves, changed)
}

test "no child repeats a secret over ice cream, whatever he answered, even if faking or in on it" {
  routine: Moves = [each(Move.let_go_yes, Move.let_go_promise, Move.let_go_no, Move.let_go_call)]
  var unnoticed = List<Scene>()
  for seed in 0..8 {
    for changed in 0..read_scenes(play_moves(u64(seed), routine).printed).size {
      unnoticed += compare_up_to(u64(seed), routine, changed)
    }
  }

  expect unnoticed.any(scene => scene.says("almost singing"))
  expect unnoticed.any(scene => scene.is_fake())
  if routine == [:let_go_call] {
    expect unnoticed.any(scene => scene.has_stop())
    expect unnoticed.any(scene => scene.says("just laughs"))
  }
}
