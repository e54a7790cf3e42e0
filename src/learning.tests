// Checks that the habits can be learned from the printed clues, and that learning them pays.
import ./game
import ./mind { Habit }
import ./players { Moves, mixed_moves, play_moves }
import ./prompts { Player }
import ./pupil { Pupil }
import ./transcript { Scene, movements, names, read_scenes }

// A father who watches each child, and rules out the habits that don't fit.
type Watcher {
  name: Text = "",
  stretch: Text = "",  // What has been printed about this stretch so far.
  is_forgiven: Bool = false,
  suspected: Map<Text, List<Habit>> = Map(),
  after_first_lap: Map<Text, List<Habit>> = Map(),
  known_tells: Map<Text, Text> = Map(),
}

fn Watcher.sees(self, words: Str) -> Bool { @stretch.contains(words) }

fn Watcher.study(edit self) {
  if @sees("WOBBLE!") and @sees("pedaling") {
    @known_tells[@name] = movements.first_where(words => @sees(words)) else panic("it shows one")
  }

  (is_sunny, looks_down) = (@sees(", sun "), @sees("sunlit ground"))
  (is_hushed, cocks_ear) = (@sees(", hushed"), @sees("one ear"))
  edit habits = @suspected.get_or_insert(@name, copy Habit.all)
  if is_sunny {
    habits.retain(habit => (habit == :checks_shadow) == looks_down)
  }

  if is_hushed { habits.retain(habit => (habit == :listens) == cocks_ear) }
}

fn Watcher.expects_look(self, habit: Habit) -> Bool {
  match habit {
    :checks_shadow => @sees(", sun ")
    :listens => @sees(", hushed") and not @sees("] honking")
    :goes_quiet => @sees(" quiet.")
  }
}

fn Watcher.choose(self) -> Str {
  is_fake = @known_tells.get(@name) is some(tell) and @sees(tell)
  is_safe = is_fake
    or (not @sees("WOBBLE!")
      and (@is_forgiven or not @suspected[@name].any(habit => @expects_look(habit))))
  is_spent = @sees("Holding on would take")
  can_lunge = not @sees("5 of 5") or not @sees("] honking")

  if is_safe and can_lunge and not @sees("3 of 3") {
    if @sees("| Pile 0 ") { "l y" } else { "l p" }
  } else if is_spent {
    "l n"
  } else {
    "h y"
  }
}

Watcher is Player {
  fn tell(edit self, paragraph: Str) {
    if paragraph.starts_with("=== ") and paragraph.cut_text(": ").1 is some(rest) {
      if paragraph.starts_with("=== Lap 2 of 3: Mabel") { @after_first_lap = @suspected }
      @name = rest.trim_suffix(" ===")
      @stretch = ""
    } else if paragraph.starts_with("--- ") {
      @is_forgiven = @sees("There's your hand")
      @stretch = paragraph
    } else if not paragraph.starts_with("Next: ") {
      @stretch.add("\n{paragraph}")
    }
  }

  fn reply(edit self) -> Player.reply {
    @study()
    :line(@choose())
  }
}

fn watch(seed: u64) -> (Watcher, List<Pupil>) {
  var watcher = Watcher {}, pupils = List<Pupil>()
  with Player = edit watcher { pupils = game.play(seed) }
  (watcher, pupils)
}

fn banked(pupils: [Pupil]) -> Int { pupils.sum(rider => rider.stake.banked) }

test "one lap of watching is enough to name every habit" (seed: u64) {
  (watcher, pupils) = watch(seed)
  for rider in pupils {
    expect watcher.after_first_lap[rider.child.title] == [rider.mind.habit]
  }
}

test "a father who watches banks far more than one who follows a routine" {
  routine: Moves = match each(0..3) {
    0 => [:let_go_yes]
    1 => [:let_go_yes, :hold_yes]
    else => [:let_go_yes, :let_go_promise, :hold_yes]
  }

  var watched = 0, blind = 0
  for seed in 0..20 {
    watched += banked(watch(u64(seed)).1)
    blind += banked(play_moves(u64(seed), routine).pupils)
  }

  expect watched > blind * 3 / 2
}

// Whether this stretch fits a child who goes quiet just before turning. A promise may stop the
// turn, a no causes one, and the windows on the home straight tell the child more than any hunch.
fn Scene.fits_going_quiet(self) -> Bool {
  if @has_look() { return @shows(" quiet.") or @answer() == :no }
  not (@shows(" quiet.") and @answer() == :yes and @lap is not none)
}

fn expect_habits_to_show(played: players.Played) {
  for scene in read_scenes(played.printed) {
    habit = played.habit_of(scene.name)
    if habit == :goes_quiet { expect scene.fits_going_quiet() }
    expect scene.shows("sunlit ground") == (habit == :checks_shadow and scene.shows(", sun "))
    expect scene.shows("one ear") == (habit == :listens and scene.shows(", hushed"))

    // A look that has a clue behind it says which, so that he can learn from his mistakes.
    if not scene.has_look() or scene.answer() == :no { continue }
    (is_watching, is_listening) = (scene.shows("sunlit ground"), scene.shows("one ear"))
    expect scene.says("lone shadow") == (is_watching and scene.shows("sun behind"))
    expect scene.says("can't find it") == (is_watching and scene.shows("sun ahead"))
    expect scene.says("Your wheeze arrives") == (is_listening and scene.wind() == "wheezing")
    expect scene.says("breathing beautifully") == (is_listening and scene.wind() == "fresh")
  }
}

test "every habit shows before he has to choose, all afternoon" (seed: u64, moves: Moves) {
  expect_habits_to_show(play_moves(seed, moves))
}

test "every habit shows before he has to choose, in long and varied games" {
  seed = u64(each(0..40))
  expect_habits_to_show(play_moves(seed, mixed_moves(seed)))
}

test "every habit shows before he has to choose, wherever he drinks" {
  seed = u64(each(0..3))
  expect_habits_to_show(play_moves(seed, mixed_moves(seed), tea_from: each(0..48)))
}

test "the child who goes quiet can be named by that alone, with no other habit to rule out" {
  seed = u64(each(0..20))
  played = play_moves(seed, [:hold_yes])
  scenes = read_scenes(played.printed)
  fitting =
    names.filter(name => scenes.all(scene => scene.name != name or scene.fits_going_quiet()))

  // In about one game in 25 a second child fits by chance. With this seed, the listener's only look
  // comes on her only quiet stretch, so it takes her ear to rule her out.
  expect fitting.size == if seed == 5 { 2 } else { 1 }
  expect played.habit_of(fitting[0]) == :goes_quiet
  expect scenes.any(
    scene => scene.name == fitting[0] and scene.shows(" quiet.") and scene.has_look()
  )
}
