// Audits the closing chat against the rest of the printed game, without looking at any diary.
import ./players { Moves, play_moves }
import ./transcript { Scene, names, read_scenes }

// Whether a child with the confessed habit had proof that the seat was empty.
fn Scene.gave_proof(self, confessed: Str) -> Bool {
  is_hushed = @says(", hushed")
  @is_alone()
    and (@says(", windows)")
      or (@is_fake() and is_hushed)
      or (confessed.contains("I check your shadow") and @says(", sun behind"))
      or (confessed.contains("I listen") and is_hushed and @says("] wheezing")))
}

// The openings of the sentences in which the chat must name this stretch.
fn Scene.expected_mentions(self, confessed: Str) -> Set<Text> {
  var openings = Set<Text>()
  if @is_fake() { openings.add("I was only pretending") }

  if @says("Caught!") {
    openings.add("I caught you")
  } else if @says("slams both feet") {
    openings.add("You told me")
  } else if @has_fall() {
    openings.add("I found out")
  } else if @says("There's your hand") {
    openings.add("I was wrong")
  } else if @gave_proof(confessed) {
    openings.add("I knew")
  } else if @is_alone() and @answer() == :no {
    openings.add("You told me")
  } else if @is_alone() {
    openings.add("You admit")
  }

  openings
}

fn actual_mentions(chat: [Text], scene: Scene) -> Set<Text> {
  var openings = Set<Text>()
  for paragraph in chat {
    if not paragraph.contains(scene.name) { continue }
    for sentence in paragraph.trim_prefix("{scene.name}: \"").split_text(". ") {
      if not sentence.contains(scene.label) { continue }
      plain = sentence.replace("I stopped looking back", "I knew").replace("I could tell", "I knew")
      openings.add(plain.cut_text(" at ").0.cut_text(" to ").0)
    }
  }

  openings
}

fn audit(printed: [Text]) {
  chat = printed[(printed.find("=== Ice cream ===") else panic("there's always ice cream"))..]
  scenes = read_scenes(printed)
  expect scenes.size >= 12

  for name in names {
    theirs = chat.filter(paragraph => paragraph.contains(name))
    said = theirs.join("\n")
    own_scenes = scenes.filter(scene => scene.name == name)
    for scene in own_scenes {
      expect actual_mentions(theirs, scene) == scene.expected_mentions(said)
    }

    // Nothing is placed on a stretch that the child didn't ride.
    expect said.count("(lap ") == own_scenes
      .filter(scene => scene.label.contains("(lap "))
      .sum(scene => scene.expected_mentions(said).size)
    expect said.contains("at the end of lap") == own_scenes.any(scene => scene.says("lamppost"))
  }

  expect chat.count(paragraph => paragraph.contains("I stopped looking back")) == 1
}

test "the chat tells what happened, and all that each child knew" (seed: u64, moves: Moves) {
  audit(play_moves(seed, moves).printed)
}

test "so it does in games that run to their full length" {
  moves: Moves = [
    :let_go_yes,
    :hold_yes,
    :let_go_promise,
    :let_go_no,
    :hold_yes,
    :let_go_yes,
    :hold_yes,
  ]
  audit(play_moves(u64(each(0..30)), moves).printed)
}

test "a child who never rode has nothing to tell but a habit" {
  expect one_child(Pupil.new(:otto, :goes_quiet))[3..] == ["Otto: \"Not that I ever got a go.\""]
}
