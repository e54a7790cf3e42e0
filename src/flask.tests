// Reaches for the flask from the keyboard, in particular games.
import ./players { Moves, StretchIndex, play_moves, repeated, type_lines }
import ./transcript { cheap_hold, hands_have_chosen, read_scenes, swig }

// All that's printed before he quits.
fn until_quitting(seed: u64, typed: Str) -> List<Text> {
  printed = type_lines(seed, typed).printed
  at = printed.find("You announce that the bicycle needs a rest.") else panic("he quits")
  copy printed[..at - 1]
}

// All that's printed in reply to `line`, when it's typed after `opening`.
fn reply_to(seed: u64, opening: Str, line: Str) -> List<Text> {
  copy until_quitting(seed, "{opening}, {line}")[until_quitting(seed, opening).size..]
}

test "a swig gives him the puff to save a real wobble, on the same stretch" {
  opening = "h y, h y, h y"
  expect until_quitting(8, opening).last() == "Holding on would take 2 puff. (t)ea, or (l)et go?"
  expect reply_to(8, opening, "t") == [
    swig,
    "Puff 3 [###..] wheezing | Pile 0 | Banked 0 | Trust 6/10",
    "(h)old on for 2 puff, or (l)et go?",
  ]

  scenes = read_scenes(type_lines(8, "{opening}, t, h y, l y").printed)
  expect scenes[3].label == "the keeper's shed (lap 1)" and scenes[3].says("Puff 1")
  expect scenes[3].is_real_wobble() and scenes[3].says("You haul the bicycle upright.")
  expect scenes[4].label == "the railway arch (lap 1)"
  expect scenes[4].status() == "Puff 1 [#....] honking | Pile 0 | Banked 0 | Trust 6/10"
}

test "a swig stops at 5 puff, and there's no more for the next child" {
  expect reply_to(12, "h y", "tea")[1].starts_with("Puff 5 [#####] fresh")
  expect reply_to(12, "h y, tea", "t") == ["The flask is empty.", cheap_hold]

  opening = "h y, tea, t, h y, h y, h y, h y, h y"
  otto = read_scenes(type_lines(12, opening).printed)[5]
  expect otto.name == "Otto" and otto.says("--- 1 of 5") and otto.says("Puff 5")
  expect reply_to(12, opening, "t") == ["The flask is empty.", cheap_hold]
}

test "a swig that's refused isn't used up" {
  expect until_quitting(12, "t").last_items(3) == [cheap_hold, "You don't need it yet.", cheap_hold]
  expect reply_to(12, "t, h", "t") == [hands_have_chosen, "(y)es, (p)romise or (n)o?"]

  hedge = read_scenes(type_lines(12, "t, h, t, y, t, h y").printed)[1]
  expect hedge.label == "the yew hedge (lap 1)" and hedge.says("Puff 4") and hedge.says(swig)
  expect hedge.status().starts_with("Puff 5")
}

test "once his hands have chosen it's too late for tea, whatever is in the flask" {
  opening = each("h y, h", "h y, t, h")
  expect reply_to(12, opening, "t") == [hands_have_chosen, "(y)es, (p)romise or (n)o?"]
}

test "the listener hears the breath that he has after a swig" {
  honking = read_scenes(type_lines(32, "h y, h y, h y, l y").printed)[3]
  expect honking.label == "the lime walk (lap 1)" and honking.shows("one ear")
  expect honking.status().starts_with("Puff 1 [#....] honking")
  expect not honking.has_look() and honking.lines.has("[30 yards on the pile]")

  wheezing = read_scenes(type_lines(32, "h y, h y, h y, t, l y").printed)[3]
  expect wheezing.status().starts_with("Puff 3 [###..] wheezing")
  expect wheezing.says("Caught!") and wheezing.lines.has("[30 yards lost, trust down to 4]")
}

test "a swig leaves him behind, with the pile still to bank" {
  opening = "h y, h y, h y, l y"
  expect reply_to(1, opening, "t") == [
    swig,
    "Puff 4 [####.] wheezing | Pile 25 | Banked 0 | Trust 8/10",
    "Grab (h)old for 2 puff, or (l)et go a bit longer?",
  ]

  garden = read_scenes(type_lines(1, "{opening}, t, h y").printed)[4]
  expect garden.label == "the rose garden (lap 1)"
  expect garden.says("Puff 2 [##...] wheezing | Pile 25") and garden.says("[25 yards banked")
}

test "a swig can pay for the lunge at the bench" {
  opening = "h y, h y, h y, h y"
  bandstand = read_scenes(type_lines(13, "{opening}, t, l y").printed)[4]
  expect bandstand.label == "the bandstand (lap 1)" and bandstand.says("Puff 1")
  expect bandstand.says("You lunge") and bandstand.lines.has("[20 yards banked]")
  expect read_scenes(type_lines(13, "{opening}, l y").printed)[4].is_stranded()
}

test "the prompt doesn't offer an empty flask" {
  hedge = read_scenes(type_lines(0, "h y, t, h y, h y, h y, l y").printed)[4]
  expect hedge.label == "the yew hedge (lap 1)" and hedge.status().starts_with("Puff 0")
  expect hedge.lines.has("Holding on would take 1 puff. (l)et go?")
}

// Owning up every time takes him to the home straight with the flask still full.
const three_laps = repeated("l n", 45)

test "he can't drink his way past the windows, if the child isn't in on it yet" {
  too_soon = "Not until you've let go once. Mabel still has something to find out."
  expect reply_to(6, three_laps, "t") == [too_soon, cheap_hold]
  expect reply_to(6, "{three_laps}, h y", "t") == [too_soon, cheap_hold]
  expect reply_to(6, "{three_laps}, h y, h y", "t")
    == [too_soon, "Holding on would take 1 puff. (l)et go?"]

  pavilion = read_scenes(type_lines(6, "{three_laps}, t, h y, t, h y, t, h y, l y").printed)[47]
  expect pavilion.says("Your legs decline.") and pavilion.is_alone()
}

test "he can drink on the home straight as soon as he has let go" {
  expect reply_to(6, "{three_laps}, t, l y", "t")[0] == swig
}

test "a swig that was refused at one window is offered at the next, once the child is in on it" {
  opening = "{repeated("l p", 15)}, h y"
  expect reply_to(47, opening, "t") == [
    "Not until you've let go once. Otto still has something to find out.",
    "Holding on would take 1 puff. (l)et go?",
  ]

  [.., palm_house, pavilion] = read_scenes(
    type_lines(47, "{opening}, t, l y, t, l y").printed
  ) else {
    panic("he played the whole game")
  }

  expect palm_house.label == "the palm house" and palm_house.says("Not until you've let go once.")
  expect pavilion.label == "the pavilion" and pavilion.says("(t)ea, or (l)et go?")
  expect pavilion.says("Puff 1") and pavilion.says(swig) and pavilion.status().starts_with("Puff 3")
}

test "if the child is already in on it, he can drink at the first window and hold on all the way" {
  scenes = read_scenes(type_lines(2, "{three_laps}, t, h y, h y, h y").printed)
  expect scenes[45].says(swig) and scenes[45].says("almost singing")
  expect until_quitting(2, "{three_laps}, h y, h y").last()
    == "Holding on would take 1 puff. (t)ea, or (l)et go?"
  expect scenes[45..].map(scene => scene.is_alone()) == [false, false, false]
}

// Leaves out each refusal, and the prompt that follows it.
fn without_refusals(printed: [Text]) -> List<Text> {
  refusals = ["The flask is empty.", "You don't need it yet.", "Not until you've let go once."]
  var kept = List<Text>(), was_refused = false
  for line in printed {
    is_refused = refusals.any(words => line.starts_with(words))
    if was_refused { expect line == kept.last() } else if not is_refused { kept.push(line) }
    was_refused = is_refused
  }

  kept
}

test "however often he reaches for the flask, he gets one swig, and the refusals change nothing" (
  seed: u64,
  moves: Moves,
  tea_from: StretchIndex,
) {
  thirsty = play_moves(seed, moves, tea_from: tea_from).printed
  expect thirsty.count(line => line == swig) <= 1

  // This one first reaches for it where the other got it, or else never does.
  drunk_at = read_scenes(thirsty).find_where(scene => scene.says(swig))
  patient = play_moves(seed, moves, tea_from: drunk_at).printed
  expect without_refusals(thirsty) == without_refusals(patient)
}
