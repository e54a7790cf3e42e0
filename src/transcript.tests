// Reads a printed game back a stretch at a time, for the tests that audit it. It goes by the words
// alone, as a player would.
import ./father { Answer }
import ./patter

pub const names: List<Text> = ["Mabel", "Otto", "Winnie"]

pub const movements: List<Text> = [
  "Both elbows flap.",
  "Both knees knock.",
  "The back goes very straight.",
]

// Lines that several files look for. They're written out here, and not taken from the game.
pub const swig = "You take a swig from the flask."
pub const cheap_hold = "(h)old on for 1 puff, or (l)et go?"
pub const hands_have_chosen = "Your hands have made their choice. Now it needs an answer."

// All that was printed on one stretch, and at the bench if the ride ended there. `label` is how the
// chat would name it, and `lap` is none on the home straight. `known_tell` is the movement that he
// has seen in this child's clumsy fake, on this stretch or an earlier one.
pub data Scene { name: Text, lap: Int?, label: Text, lines: List<Text>, known_tell: Text? = none }

// Leaves out a stretch that he quit before answering.
pub fn read_scenes(printed: [Text]) -> List<Scene> {
  var scenes = List<Scene>(), name = "", lap: Int? = none, has_set_off = false
  for line in printed {
    if line == "=== Ice cream ===" { break }
    if line.starts_with("Next: ") { continue }  // This describes a different stretch.

    (before, after) = line.cut_text(": ")
    if line.starts_with("=== ") and after is some(rest) {
      name = rest.trim_suffix(" ===")
      lap = if before.starts_with("=== Lap") { before[8..9].to_int() } else { none }
      has_set_off = false
    } else if line.starts_with("--- ") and after is some(rest) {
      (place, _) = rest.cut_text(" (")
      label = if lap is some(number) { "{place} (lap {number})" } else { "{place}" }
      scenes.push(Scene { name, lap, label, lines: [line] })
      has_set_off = true
    } else if has_set_off and edit scenes.last() is some(scene) {
      scene.lines.push(line)
    }
  }

  var known_tells = Map<Text, Text>()
  for edit scene in scenes {
    if scene.is_clumsy_fake() and scene.movement() is some(tell) { known_tells[scene.name] = tell }
    scene.known_tell = copy known_tells.get(scene.name)
  }

  scenes.filter(scene => scene.says("You: \""))
}

pub fn Scene.says(self, words: Str) -> Bool { @lines.any(line => line.contains(words)) }

fn Scene.status_at(self) -> Int {
  @lines.find_where(line => line.starts_with("Puff ")) else panic("every stretch has a status line")
}

// The status line that he chooses by. After a swig, that's the stretch's second.
pub fn Scene.status(self) -> Str {
  @lines.last_where(line => line.starts_with("Puff ")) else panic("every stretch has a status line")
}

pub fn Scene.wind(self) -> Str? { @status().cut_text("] ").1?.cut(' ').0 }

// What he has been shown by the time that he has to choose.
pub fn Scene.clues(self) -> [Text] { @lines[..@status_at()] }

pub fn Scene.shows(self, words: Str) -> Bool { @clues().any(line => line.contains(words)) }

// The number that comes straight after the first `words`.
pub fn Scene.number_after(self, words: Str) -> Int {
  rest = @lines.first_where(line => line.contains(words))?.cut_text(words).1
  rest?.cut(' ').0.to_int() else panic("there's no number after those words")
}

pub fn Scene.yards(self) -> Int { @number_after(" (") }

pub fn Scene.is_alone(self) -> Bool { @says("you let go.") or @says("hands to yourself") }

// The sentence that a wobble ends with, or none if there's no wobble.
pub fn Scene.movement(self) -> Text? {
  line = try @lines.first_where(line => line.starts_with("WOBBLE!"))
  copy movements.first_where(words => line.ends_with(" {words}")) else panic("a wobble shows one")
}

pub fn Scene.is_clumsy_fake(self) -> Bool {
  @lines.any(line => line.starts_with("WOBBLE!") and line.contains("pedaling"))
}

pub fn Scene.is_fake(self) -> Bool { @shows("WOBBLE!") and @movement() == @known_tell }

pub fn Scene.is_real_wobble(self) -> Bool { @shows("WOBBLE!") and not @is_fake() }

pub fn Scene.answer_at(self) -> Int {
  @lines.find_where(line => line.starts_with("You: ")) else panic("every scene has an answer")
}

pub fn Scene.answer(self) -> Answer {
  if patter.calls.any(call => @says("You: \"{call}\"")) { return :call }
  if patter.denials.any(denial => @says("You: \"{denial}\"")) { return :no }
  if patter.promises.any(promise => @says("You: \"{promise}\"")) { :promise } else { :yes }
}

// Whether a faker stopped on being called.
pub fn Scene.has_stop(self) -> Bool { @says("too embarrassed to turn round") }

pub fn Scene.has_fall(self) -> Bool { @says("keels gently over") }

// Whether the child turned round in mid-ride.
pub fn Scene.has_look(self) -> Bool { @says("looks back") }

// Whether the child saw that he had let go, by turning round in mid-ride or by falling off.
pub fn Scene.shows_empty_hands(self) -> Bool { @is_alone() and (@has_look() or @has_fall()) }

// Whether he ends the stretch with the bicycle ahead of him, and still moving.
pub fn Scene.leaves_him_behind(self) -> Bool {
  @is_alone() and not @shows_empty_hands() and not @has_stop()
}

pub fn Scene.is_stranded(self) -> Bool { @says("holding a lamppost") }

// Whether the child stopped at the bench without turning round.
pub fn Scene.has_wait(self) -> Bool { @says("stays facing front") }

// All that the children say over ice cream, apart from their replies to what he admits.
pub fn read_testimony(printed: [Text]) -> List<Text> {
  chat = printed[(printed.find("=== Ice cream ===") else panic("there's always ice cream"))..]
  chat.filter(paragraph => names.any(name => paragraph.starts_with("{name}: \"")))
}

// The one movement that this child owns up to over ice cream.
pub fn read_confessed_tell(printed: [Text], name: Str) -> Text {
  said = read_testimony(printed).filter(line => line.starts_with(name)).join("\n")
  [tell] = movements.filter(words => said.contains(words)) else panic("a child has one tell")
  tell
}
