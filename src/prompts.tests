// Answers the prompts in their own words.
import random
import ./game
import ./players { type_lines }
import ./transcript { hands_have_chosen, read_scenes }

const out_of_breath = "You're too out of breath for that. Type help for the rules."

test "a wobble can be called with \"call it\", once his hands have chosen" {
  expect type_lines(3, "call it").printed.has("Nobody has asked you yet. Hands first.")

  [garden] = read_scenes(type_lines(3, "h, call it").printed) else panic("he played one stretch")
  expect garden.name == "Mabel" and garden.says("That was a REAL one!")
  expect garden.lines.has("[trust down to 4]")
}

test "a wobble can be called with \"call it\" on the same line as his grip" {
  [_, _, _, weir] = read_scenes(type_lines(12, "l n, l n, l n, let go call it").printed) else {
    panic("he played four stretches")
  }

  expect weir.label == "the weir (lap 1)" and weir.has_stop() and weir.says("You stroll")
  expect weir.lines.has("[25 yards banked]")
}

test "from behind, he can grab hold or let go a bit longer" {
  (typed, result) = each(
    ("grab hold, y", "[25 yards banked, trust up to 10]"),
    ("Grab  HOLD yes", "[25 yards banked, trust up to 10]"),
    ("let go a bit longer y", "[40 yards lost, trust down to 6]"),
  )

  garden = read_scenes(type_lines(1, "h y, h y, h y, l y, {typed}").printed).get(4)
  expect garden?.label == "the rose garden (lap 1)" and garden?.lines.has(result) == true
}

test "the prompts' words are refused where their letters are" {
  expect type_lines(12, each("call it", "l call it")).printed.has("Nobody's wobbling.")
  expect type_lines(12, "h, grab hold").printed.has(hands_have_chosen)
}

test "a scrap of a choice isn't a choice" {
  expect type_lines(12, each("it", "call it it", "a bit longer")).printed.has(out_of_breath)
}

data Choice { letter: Text, words: Text }

// Reads "Grab (h)old for 2 puff" as the letter "h" and the words "Grab hold".
fn read_choices(prompt: Str) -> List<Choice> {
  question = prompt.cut_text(". ").1 else prompt
  question.trim_suffix("?")
    .replace(", or ", ", ")
    .replace(" or ", ", ")
    .split_text(", ")
    .map(offer => Choice {
      letter: offer.cut('(').1?.cut(')').0 else panic("every choice has a letter"),
      words: offer.cut_text(" for ").0.replace("(", "").replace(")", ""),
    })
}

type Style = letters | words | shouting

// A new player, who types only what the prompts have offered him. Half the time it's an earlier
// prompt's choice, or two on one line, which may well be refused.
type Novice { style: Style, rng: random.Rng, seen: List<Choice> = [], printed: List<Text> = [] }

fn Novice.spell(self, choice: Choice) -> Text {
  match @style {
    :letters => choice.letter
    :words => choice.words
    :shouting => " {choice.words.upper_ascii().replace(" ", " \t ")} "
  }
}

Novice is Player {
  fn tell(edit self, paragraph: Str) { @printed.push(paragraph) }

  fn reply(edit self) -> Player.reply {
    offered = read_choices(@printed[@printed.size - 1])
    for choice in offered { @seen.push_unique(choice) }
    picked: List<Choice> = match @rng.below(4) {
      0 => @rng.sample(@seen, 1)
      1 => @rng.sample(@seen, 2)
      else => @rng.sample(offered, 1)
    }

    :line(picked.map(choice => @spell(choice)).join(" "))
  }
}

fn play_novice(seed: u64, style: Style) -> Novice {
  var novice = Novice { style, rng: random.stream(seed, 3) }
  with Player = edit novice { _ = game.play(seed) }
  novice
}

test "every choice can be typed in its prompt's words, and does what its letter does" (seed: u64) {
  by_letter = play_novice(seed, :letters)
  expect play_novice(seed, each(Style.words, Style.shouting)).printed == by_letter.printed

  // The two games would also match if neither way of typing a choice was understood.
  for choice in by_letter.seen {
    expect not type_lines(seed, choice.words).printed.has(out_of_breath)
  }
}

test "the new player comes across every choice" {
  var words = Set<Text>()
  for seed in 0..10 {
    for choice in play_novice(u64(seed), :letters).seen { words.add(choice.words) }
  }

  grips: List<Text> = ["hold on", "Grab hold", "let go", "let go a bit longer", "tea"]
  expect words == Set.of(grips + ["yes", "promise", "no", "call it"])
}

test "a line with a word too many or too few is refused, unless it's a move in its own right" {
  holds: List<Text> = ["h", "hold", "hold on", "grab", "grab hold"]
  grips = holds + ["l", "let", "letgo", "let go", "let go a bit longer"]
  answers: List<Text> = ["y", "yes", "p", "promise", "n", "no", "c", "call", "call it"]
  both = grips.flat_map(grip => answers.map(answer => "{grip} {answer}"))
  taken = Set.of(grips + answers + both + ["t", "tea", "?", "help", "q", "quit"])
  extras = Set.of("{taken.keys().join(" ")} for 2 puff".words().map(word => "{word}"))

  for line in taken {
    expect command.parse(line) is not none
    words = line.words().map(word => "{word}")
    for at in 0..=words.size {
      var near = extras.map(extra => (words[..at] + [extra] + words[at..]).join(" "))
      if at < words.size { near.push((words[..at] + words[at + 1..]).join(" ")) }
      expect near.filter(other => (command.parse(other) is not none) != taken.has(other)) == []
    }
  }
}
