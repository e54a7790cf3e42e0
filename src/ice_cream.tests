// Audits the closing chat against the rest of the printed game, without looking at any diary.
import ./dice { naughty, stretch_at }
import ./players { Moves, StretchIndex, mixed_moves, play_moves, type_lines }
import ./transcript { Scene, names, read_scenes, read_testimony }

// Whether a child with the confessed habit had proof that the seat was empty.
fn Scene.gave_proof(self, confessed: Str) -> Bool {
  is_hushed = @says(", hushed")
  @is_alone()
    and (@says(", windows)")
      or (@is_fake() and is_hushed)
      or (confessed.contains("I check your shadow") and @says(", sun behind"))
      or (confessed.contains("I listen") and is_hushed and @wind() == "wheezing"))
}

// The openings of the sentences in which the chat must name this stretch.
fn Scene.expected_mentions(self, confessed: Str) -> Set<Text> {
  var openings = Set<Text>()
  if @is_fake() { openings.add("I was only pretending") }
  if @answer() == :call {
    openings.add(if @is_fake() { "You called me" } else { "You were wrong" })
  }

  if @says("Caught!") {
    openings.add("I caught you")
  } else if @says("slams both feet") {
    openings.add("You told me")
  } else if @has_fall() {
    openings.add("I found out")
  } else if @says("There's your hand") {
    openings.add("I was wrong")
  } else if @gave_proof(confessed) {
    openings.add("I knew")
  } else if @is_alone() {
    openings.add("You admit")
  }

  openings
}

fn actual_mentions(chat: [Text], scene: Scene) -> Set<Text> {
  var openings = Set<Text>()
  for paragraph in chat {
    if not paragraph.contains(scene.name) { continue }
    for sentence in paragraph.trim_prefix("{scene.name}: \"").split_text(". ") {
      if not sentence.contains(scene.label) { continue }
      plain = sentence.replace("I stopped looking back", "I knew").replace("I could tell", "I knew")
      openings.add(plain.cut_text(" at ").0.cut_text(" to ").0)
    }
  }

  openings
}

// The plainest proof that there was, in a child's words.
fn Scene.giveaway(self, confessed: Str) -> Str {
  if @shows(", windows)") { return "I could see you in the window" }
  if @is_fake() and @shows(", hushed") { return "I did my best wobble and nobody came running" }
  if confessed.contains("I listen") {
    "Your wheezing was miles away"
  } else {
    "Your shadow had come off"
  }
}

// Whether the child had doubts, or none if that was down to dice that he can't see.
fn Scene.had_doubts(self, confessed: Str) -> Bool? {
  if confessed.contains("I go quiet") { return @shows(" quiet.") }
  if @shows("sunlit ground") { return true }
  if @shows("one ear") { @wind() == "fresh" } else { none }
}

fn is_forgiven(scenes: [Scene], index: Int) -> Bool {
  before = scenes.get(index - 1) else return false
  not scenes[index].says("--- 1 of ")
    and (before.has_stop() or (before.has_look() and not before.is_alone()))
}

fn audit_confession(said: Str, scenes: [Scene]) {
  expect ["I check your shadow", "I listen", "I go quiet"].count(habit => said.contains(habit)) == 1
  for scene in scenes {
    if scene.shows(", sun ") {
      expect said.contains("I check your shadow") == scene.shows("sunlit ground")
    }

    if scene.shows(", hushed") { expect said.contains("I listen") == scene.shows("one ear") }
  }

  expect said.contains("Not that I ever got a go") == scenes.is_empty()
}

fn audit_benches(said: Str, scenes: [Scene]) {
  laps = said.cut_text("at the end of ").1?.cut('.').0 else ""
  expect laps.replace(" and ", ", ")
    == scenes
      .filter(scene => scene.is_stranded())
      .filter_map(scene => scene.lap)
      .map(lap => "lap {lap}")
      .join(", ")
}

// Whether a faker with the confessed habit had any way to tell if he came running.
fn Scene.shows_sprint(self, confessed: Str) -> Bool {
  @has_look()
    or @shows(", hushed")
    or @shows(", windows)")
    or (confessed.contains("I check your shadow") and @shows(", sun behind"))
}

fn audit_gloat(said: Str, scenes: [Scene]) {
  fakes = scenes.filter(scene => scene.is_fake())
  openings = ["You never even ran", "If you ever ran", "I made you run"]
  expect openings.sum(opening => said.count(opening)) == min(fakes.size, 1)
  last = fakes.last() else return

  runs = fakes.count(scene => scene.shows_sprint(said) and not scene.is_alone())
  (no_runs, hedge) = if fakes.all(scene => scene.shows_sprint(said)) {
    ("You never even ran", "")
  } else {
    ("If you ever ran, I missed it", "at least ")
  }

  gloats = [no_runs, "I made you run {hedge}once", "I made you run {hedge}twice"]
  gloat: Text = if runs < 3 { gloats[runs] } else { "I made you run {hedge}{runs} times" }
  expect said.contains("{last.label}. {gloat}.")
}

// These are the stretches before the child was in on it, if that ever came.
fn audit_secrets(theirs: [Text], scenes: [Scene]) {
  said = theirs.join("\n")
  missed = theirs.first_where(line => line.contains("had no idea at the time")) else ""
  wondered = theirs.first_where(line => line.contains("had wondered, but didn't know")) else ""
  var missed_yards = 0
  for index, scene in scenes {
    expect not scene.says("almost singing") and not scene.has_wait()
    expect scene.has_stop() == (scene.is_fake() and scene.answer() == :call)
    if not scene.is_alone() or scene.has_look() or scene.has_fall() { continue }

    has_excuse = scene.is_fake() or is_forgiven(scenes, index)
    if scene.gave_proof(said) {
      expect has_excuse
      excuse = if scene.is_fake() {
        "I was busy pretending"
      } else if scenes[index - 1].has_look() {
        "I'd only just looked"
      } else {
        "I was still too embarrassed"
      }

      expect said.contains(
        "I knew at {scene.label}. {scene.giveaway(said)}. But {excuse}, so I didn't say."
      )
      continue
    }

    did_wonder = wondered.contains(scene.label)
    expect missed.contains(scene.label) != did_wonder
    if scene.had_doubts(said) is some(had_doubts) { expect did_wonder == had_doubts }
    if did_wonder {
      expect has_excuse or scene.answer() == :promise
    } else {
      missed_yards += scene.yards()
    }
  }

  expect if missed_yards == 0 {
    missed == ""
  } else {
    missed.contains("That's {missed_yards} yards!")
  }
}

// These begin with the stretch where the child claims to have stopped looking back.
fn audit_last_word(theirs: [Text], scenes: [Scene]) {
  said = theirs.join("\n")
  first = scenes.first() else return
  expect first.lap is some(3) | none
  expect first.gave_proof(said) and not first.says("almost singing")
  expect said.contains("at {first.label}. {first.giveaway(said)}, so I knew.")
  expect scenes.all(
    scene => not (scene.has_look() or scene.is_real_wobble() or scene.is_stranded())
  )

  expect scenes.all(scene => scene.has_wait() == scene.says("brakes at the bench"))
  expect scenes.all(scene => scene.says("just laughs") == (scene.answer() == :call))

  could_tell = said.cut_text("I could tell at ").1?.cut('.').0 else ""
  could_not = theirs.first_where(line => line.contains("couldn't tell, and didn't mind")) else ""
  was_told = theirs.first_where(line => line.contains("had only your word")) else ""
  for scene in scenes[1..] {
    expect scene.says("almost singing")
    expect could_tell.contains(scene.label) == scene.gave_proof(said)
    is_unproved = scene.is_alone() and not scene.gave_proof(said)
    expect could_not.contains(scene.label) == (is_unproved and scene.answer() != :no)
    expect was_told.contains(scene.label) == (is_unproved and scene.answer() == :no)
  }
}

fn audit_chat(printed: [Text]) {
  chat = printed[(printed.find("=== Ice cream ===") else panic("there's always ice cream"))..]
  scenes = read_scenes(printed)
  for name in names {
    theirs = chat.filter(paragraph => paragraph.contains(name))
    said = theirs.join("\n")
    own_scenes = scenes.filter(scene => scene.name == name)
    for scene in own_scenes {
      expect actual_mentions(theirs, scene) == scene.expected_mentions(said)
    }

    // Nothing is placed on a stretch that the child didn't ride.
    expect said.count("(lap ") == own_scenes
      .filter(scene => scene.label.contains("(lap "))
      .sum(scene => scene.expected_mentions(said).size)
    expect said.contains("at the end of lap") == own_scenes.any(scene => scene.says("lamppost"))

    audit_confession(said, own_scenes)
    audit_benches(said, own_scenes)
    audit_gloat(said, own_scenes)
    stopped =
      own_scenes.find_where(scene => said.contains("I stopped looking back at {scene.label}."))
    expect said.contains("I stopped looking back") == (stopped is not none)
    audit_secrets(theirs, own_scenes[..stopped else own_scenes.size])
    audit_last_word(theirs, own_scenes[stopped else own_scenes.size..])
  }
}

// This is for a game that was played to its end.
fn audit_finished_chat(printed: [Text]) {
  audit_chat(printed)
  expect read_scenes(printed).size >= 12
  expect printed.count(paragraph => paragraph.contains("I stopped looking back")) == 1
}

test "the chat tells what happened, and all that each child knew" (seed: u64, moves: Moves) {
  audit_finished_chat(play_moves(seed, moves).printed)
}

test "the chat is true and complete if he drinks" (
  seed: u64,
  moves: Moves,
  tea_from: StretchIndex,
) {
  audit_finished_chat(play_moves(seed, moves, tea_from: tea_from).printed)
}

test "the chat is true and complete in games that run to their full length" {
  moves: Moves = [
    :let_go_yes,
    :hold_yes,
    :let_go_promise,
    :let_go_no,
    :hold_yes,
    :let_go_yes,
    :hold_yes,
  ]
  audit_finished_chat(play_moves(u64(each(0..30)), moves).printed)
}

test "the chat is true and complete in varied games, which between them use every kind of remark" {
  var all_said = ""
  for seed in 0..120 {
    printed = play_moves(u64(seed), mixed_moves(u64(seed))).printed
    audit_finished_chat(printed)
    all_said.add(printed.join(" "))
  }

  remarks = [
    "Your shadow had come off. But",
    "Your wheezing was miles away. But",
    "nobody came running. But",
    "I could see you in the window, so I knew",
    "But I was busy pretending",
    "But I'd only just looked",
    "But I was still too embarrassed",
    "You called me",
    "You were wrong to call it",
    "You never even ran",
    "I made you run once",
    "I made you run twice",
    "I made you run 3 times",
    "I made you run at least once",
    "If you ever ran, I missed it",
    "at the end of lap 1 and lap",
    "at the end of lap 3",
    "had wondered",
    "I could tell at",
    "couldn't tell",
    "had only your word",
  ]
  expect remarks.filter(remark => not all_said.contains(remark)) == []
}

test "the chat is true and complete wherever he quits" {
  seed = u64(each(0..3))
  audit_chat(play_moves(seed, mixed_moves(seed), quit_after: each(0..48)).printed)
}

test "a fake that he quits before answering isn't mentioned, or counted" {
  printed = type_lines(12, "l n, l n, l n, l").printed
  at = printed.find("=== Ice cream ===") else panic("there's always ice cream")
  expect printed[..at].any(line => line.starts_with("--- 4 of 5: the weir"))
  expect not printed[at..].any(line => line.contains("the weir"))
  expect printed.has("Mabel: 0 yards banked, 60 lost, trust 9/10")
  expect printed.has("Fakes called: 0 of 0. Wrong calls: 0.")
}

test "a child who never rode has nothing to own up to but a habit and a tell" {
  expect one_child(Pupil.new(:otto, :goes_quiet, :knees))[3..] == [
    "Otto: \"If I ever fake a wobble, there's one way to spot it. Both knees knock.\"",
    "Otto: \"Not that I ever got a go.\"",
  ]
}

test "a faker at the bandstand can't say whether he came running" {
  opening = "h p, l p, h y, l p"
  said = read_testimony(type_lines(145, "{opening}, h y").printed)
  expect said.any(line => line.contains("pretending to wobble at the bandstand (lap 1)"))
  expect said == read_testimony(type_lines(145, "{opening}, l y").printed)
}

test "a child who doesn't look can't say whether his no was true" {
  opening = "h p, h y, h y, l p, l y, l p, l p, l p, l p, l p, l y, l n, h p, l y, l y, l p, l p, "
    + "h y, l y"
  told = type_lines(47, "{opening}, l n").printed
  expect told.has("\"That's all right,\" says Mabel, and keeps pedaling.")
  expect read_testimony(told) == read_testimony(type_lines(47, "{opening}, h n").printed)
}

test "a child says where he called, rightly and wrongly, and doesn't take a call for a look" {
  var otto = Pupil.new(:otto, :checks_shadow, :knees)
  for _ in 0..6 { _ = otto.ride(stretch_at(:rose_garden), :fresh, :hold, :yes) }
  _ = otto.ride(stretch_at(:weir, naughty, bump: 0), :fresh, each(:hold, :let_go), :call)
  _ = otto.ride(stretch_at(:long_meadow), :fresh, :let_go, :yes)
  _ = otto.ride(stretch_at(:duck_pond, naughty, bump: 0), :fresh, :hold, :call)
  expect one_child(otto)[4..6] == [
    "Otto: \"I was only pretending to wobble at the weir (lap 1). If you ever ran, I missed it. "
      + "I knew at the long meadow (lap 1). Your shadow had come off. But I was still too "
      + "embarrassed, so I didn't say.\"",
    "Otto: \"You called me at the weir (lap 1), fair and square. You were wrong to call it at "
      + "the duck pond (lap 1). I really was wobbling.\"",
  ]
}
