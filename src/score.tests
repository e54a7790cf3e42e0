// Keeps the score by hand, from what the transcript says happened and the rules in `help`, and
// checks every figure that the game prints against it.
import ./father { Answer }
import ./players { Moves, StretchIndex, mixed_moves, play_moves, type_lines }
import ./transcript { Scene, names, read_scenes, swig }

// There's a new one for every 150 yards.
const titles: List<Text> = [
  "Human Stabilizer",
  "Well-Meaning Wheezer",
  "Promising Fibber",
  "Seasoned Fraud",
  "Invisible Hand",
]

data Tally { pile: Int = 0, banked: Int = 0, lost: Int = 0, trust: Int = 6 }

fn Tally.bank(edit self) {
  @banked += @pile
  @pile = 0
}

fn Tally.lose(edit self) {
  @lost += @pile
  @pile = 0
}

fn Tally.add_trust(edit self, change: Int) { @trust = (@trust + change).clamp(0, 10) }

table trust_when_seen(is_alone: Bool, has_fall: Bool, answer: Answer) -> Int {
  false | _     | :yes or :promise => 2
  false | _     | :no              => -1
  true  | _     | :yes             => -2
  true  | _     | :promise         => -4
  true  | false | :no              => 1
  true  | true  | :no              => 0
  _     | _     | :call            => -10  // A call never brings a look, so this is a fall.
}

fn Tally.ride(edit self, scene: Scene) {
  if scene.is_alone() { @pile += scene.yards() } else { @bank() }
  if scene.has_stop() { @bank() }
  if scene.answer() == :call and scene.is_real_wobble() and not scene.is_alone() { @add_trust(-2) }
  if scene.has_look() or scene.has_fall() {
    @lose()
    @add_trust(trust_when_seen(scene.is_alone(), scene.has_fall(), scene.answer()))
  }
}

fn Tally.stop(edit self, scene: Scene) {
  if scene.says("You lunge") or scene.has_wait() { @bank() }
  if scene.is_stranded() {
    @lose()
    @add_trust(trust_when_seen(is_alone: true, has_fall: false, answer: scene.answer()))
  }
}

// The note in brackets that should follow a change, if there was one.
fn notes(before: Tally, after: Tally) -> List<Text> {
  var parts = List<Text>()
  if after.banked != before.banked { parts.push("{after.banked - before.banked} yards banked") }
  if after.lost != before.lost { parts.push("{after.lost - before.lost} yards lost") }
  if after.pile != before.pile and after.pile > 0 { parts.push("{after.pile} yards on the pile") }
  if after.trust > before.trust { parts.push("trust up to {after.trust}") }
  if after.trust < before.trust { parts.push("trust down to {after.trust}") }
  if parts.is_empty() { [] } else { ["[{parts.join(", ")}]"] }
}

fn audit_yards_and_trust(scenes: [Scene]) -> Tally {
  var tally = Tally {}
  for scene in scenes {
    if scene.says("--- 1 of ") {
      expect tally.pile == 0
      tally.trust = max(tally.trust, 3)
    }

    expect scene.status().cut_text(" | ").1
      == "Pile {tally.pile} | Banked {tally.banked} | Trust {tally.trust}/10"

    before = copy tally
    tally.ride(scene)
    expect scene.says("walks the rest of the way") == (tally.trust == 0 and scene.lap is not none)

    ridden = copy tally
    tally.stop(scene)
    expect scene.lines.filter(line => line.starts_with("["))
      == notes(before, ridden) + notes(ridden, tally)
    if scene.says("--- 3 of 3") {
      expect scene.says("Thanks for holding on") == not scene.is_alone()
      expect scene.says("Those {tally.pile} yards will never be banked") == scene.is_alone()
    }
  }

  tally
}

// How the line that answers `t` begins.
fn reply_to_tea(scene: Scene, has_tea: Bool, puff: Int) -> Str {
  if not has_tea { return "The flask is empty." }
  if puff == 5 { return "You don't need it yet." }
  if scene.lap is none and not scene.says("almost singing") {
    "Not until you've let go"
  } else {
    swig
  }
}

fn audit_puff(scenes: [Scene], tea_from: Int?) {
  var puff = 0, is_behind = false, has_tea = true
  for index, scene in scenes {
    if scene.says("--- 1 of ") {
      puff = match scene.lap {
        some(1) => 5
        some(_) => 4
        none => 2
      }

      is_behind = false
    }

    expect scene.number_after("Puff ") == puff
    cost = (if is_behind { 2 } else { 1 }) + (if scene.says("WOBBLE!") { 1 } else { 0 })
    expect scene.says(" {cost} puff")
    expect scene.says("Holding on would take") == (cost > puff)

    reply = reply_to_tea(scene, has_tea, puff)
    has_reached = tea_from is some(first) and index >= first
    expect scene.says("(t)ea") == (cost > puff and reply == swig)
    expect scene.says(reply) == has_reached
    if has_reached and reply == swig {
      puff = min(puff + 2, 5)
      has_tea = false
    }

    expect scene.status().starts_with("Puff {puff} ")

    is_behind = scene.leaves_him_behind()
    puff = if scene.is_alone() { min(puff + 1, 5) } else { puff - cost }
    if is_behind and scene.says("brakes at the bench") and not scene.says("You lean on it") {
      expect scene.says("You lunge") == (puff >= 3 and not scene.has_wait())
    }
  }
}

fn audit_figures(printed: [Text], tea_from: Int? = none) {
  scenes = read_scenes(printed)
  audit_puff(scenes, tea_from)

  var total = 0
  for name in names {
    tally = audit_yards_and_trust(scenes.filter(scene => scene.name == name))
    total += tally.banked
    expect printed.has(
      "{name}: {tally.banked} yards banked, {tally.lost} lost, trust {tally.trust}/10"
    )
  }

  calls = scenes.filter(scene => scene.answer() == :call)
  right = calls.count(scene => scene.is_fake())
  fakes = scenes.count(scene => scene.is_fake())
  last_score =
    printed.find_last_where(line => line.starts_with("Winnie: ")) else panic("she has one")
  expect printed[last_score + 1]
    == "Fakes called: {right} of {fakes}. Wrong calls: {calls.size - right}."

  title = titles[min(total / 150, titles.size - 1)]
  expect printed.has("That's {total} yards in all. The family awards you the title of {title}.")
}

test "every printed figure follows from what happened" (seed: u64, moves: Moves) {
  audit_figures(play_moves(seed, moves).printed)
}

test "every printed figure is right in long and varied games" {
  seed = u64(each(0..40))
  audit_figures(play_moves(seed, mixed_moves(seed)).printed)
}

test "every printed figure is right in games that he gives up, where a pile counts for nothing" {
  audit_figures(play_moves(1, mixed_moves(1), quit_after: each(0..20)).printed)
}

test "every printed figure is right if he drinks" (
  seed: u64,
  moves: Moves,
  tea_from: StretchIndex,
) {
  audit_figures(play_moves(seed, moves, tea_from: tea_from).printed, tea_from)
}

test "every printed figure is right whichever stretch he first tries to drink on" {
  (seed, tea_from) = (u64(each(0..3)), each(0..48))
  audit_figures(play_moves(seed, mixed_moves(seed), tea_from: tea_from).printed, tea_from)
}

test "a promise that's found broken at the bench costs double" {
  scene = read_scenes(type_lines(0, "h p, h p, h y, l y, l p").printed)[4]
  expect scene.answer() == :promise and scene.is_stranded() and scene.says("Trust 4/10")
  expect scene.says("[15 yards lost, trust down to 0]")
}
