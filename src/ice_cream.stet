// The closing chat. Everything in it is read from the children's diaries.
import ./mind { Evidence, Habit }
import ./park
import ./pupil { Child, Pupil, Turn }

// What a child can truthfully say about one stretch.
type Account =
  | held
  | wrongly_doubted
  | caught
  | was_told
  | fell
  | knew_secretly  // Knew, but this once had a reason not to turn round.
  | knew_gladly    // Knew, and had given up turning round.
  | had_his_word   // Was told no, but had given up turning round, and couldn't tell.
  | did_not_check  // Had given up turning round, and couldn't tell.
  | wondered
  | had_no_idea

fn account(turn: Turn) -> Account {
  // Nobody is said to have ridden alone who didn't, and no stretch ridden alone is passed over.
  claim (result is :held | :wrongly_doubted) == (turn.grip == :hold)

  // A child owns up to knowing just when the child knew and didn't let on.
  claim (result is :knew_secretly | :knew_gladly)
    == (turn.belief is :knows(_) and not turn.outcome.shows_hands)
  claim if turn.grip == :let_go and turn.outcome.shows_hands {
    result is :caught | :was_told | :fell
  }

  claim if result is :caught | :fell { turn.outcome.shows_hands }
  claim if result is :was_told | :had_his_word { turn.answer == :no }

  // A child who was told never pleads ignorance.
  claim if result is :did_not_check | :wondered | :had_no_idea { turn.answer != :no }
  claim if result == :had_no_idea {
    turn.belief is :content | :reassured and not turn.is_in_on_it
  }

  // Nor is one thing passed off as another.
  claim (result == :caught) == (turn.outcome == :caught)
  claim (result == :was_told) == (turn.outcome == :owned_up)
  claim (result == :fell) == (turn.outcome == :toppled)
  claim (result == :wrongly_doubted) == (turn.outcome == :wounded)
  claim if result is :knew_gladly | :did_not_check { turn.is_in_on_it }
  claim if result is :knew_secretly | :wondered { not turn.is_in_on_it }
  claim if result == :wondered { turn.belief is :suspects(_) }

  match turn.outcome {
    :wounded => :wrongly_doubted
    :teased | :outraged => :held
    :caught => :caught
    :owned_up => :was_told
    :toppled => :fell
    :rode_on | :called_out if turn.grip == :hold => :held
    :rode_on | :called_out => match turn.belief {
      :knows(_) => if turn.is_in_on_it { :knew_gladly } else { :knew_secretly }
      _ if turn.answer == :no => :had_his_word
      _ if turn.is_in_on_it => :did_not_check
      :suspects(_) => :wondered
      :content | :reassured => :had_no_idea
    }
  }
}

// Whether it's the child who gives this account. The rest are his to admit, or go unsaid.
spec fn is_childs(told: Account) -> Bool {
  told is :wrongly_doubted | :caught | :was_told | :fell | :knew_secretly | :knew_gladly
}

// What a child says of a stretch doesn't depend on his grip, beyond what the child made of it.
pub proof fn account_keeps_secrets(a: Turn, b: Turn) {
  require a.stretch == b.stretch and a.manner == b.manner and a.belief == b.belief
  require a.answer == b.answer and a.outcome == b.outcome and a.is_in_on_it == b.is_in_on_it

  claim if is_childs(account(a)) { account(b) == account(a) }
}

fn turns_with(rider: Pupil, wanted: Account) -> List<Turn> {
  rider.diary.filter(turn => account(turn) == wanted)
}

fn and_list(items: [Text]) -> Text {
  require items.size > 0

  last = items.size - 1
  if last == 0 { items[0] } else { "{items[..last].join(", ")} and {items[last]}" }
}

fn occasion(turn: Turn) -> Text {
  place = turn.stretch.place
  if park.is_on_home_straight(place) {
    place.title
  } else {
    "{place.title} (lap {turn.stretch.lap})"
  }
}

// Returns none if it never happened.
fn occasions(turns: [Turn]) -> Text? {
  if turns.is_empty() { none } else { and_list(turns.map(turn => occasion(turn))) }
}

table order(child: Child) -> Str {
  :mabel  => "Mabel has mint chip, and has checked the change."
  :otto   => "Otto has chocolate, some of it in his mouth."
  :winnie => "Winnie has strawberry, and so does the front wheel."
}

fn confession(habit: Habit) -> Text {
  impatience = "If there's no sign of you for ages, I might look anyway."
  match habit {
    :checks_shadow => "I check your shadow. It's no good in the shade, and when the sun's in front "
      + "I can't find you at all. {impatience}"
    :listens => "I listen for your wheezing, if it's not too noisy. When you're honking you always "
      + "sound close, and when you're fresh I think you've gone. {impatience}"
    :goes_quiet => "I just get a feeling, and then I look. I can't talk and have a feeling at the "
      + "same time, so I go quiet first."
  }
}

table giveaway(evidence: Evidence) -> Str {
  :shadow_apart   => "Your shadow had come off"
  :distant_wheeze => "Your wheezing was miles away"
  :no_footsteps   => "I did my best wobble and nobody came running"
  :reflection     => "I could see you in the window"
}

fn how_they_knew(turn: Turn) -> Str {
  :knows(evidence) = turn.belief else panic("only a child who knew is asked how")
  giveaway(evidence)
}

fn what_was_seen(rider: Pupil) -> List<Text> {
  var said = List<Text>()
  if occasions(turns_with(rider, :caught)) is some(places) {
    said.push("I caught you at {places}.")
  }

  if not rider.stranded_laps.is_empty() {
    laps = and_list(rider.stranded_laps.map(lap => "lap {lap}"))
    said.push("I saw you hadn't got me at the end of {laps}.")
  }

  if occasions(turns_with(rider, :was_told)) is some(places) {
    said.push("You told me at {places}.")
  }

  if occasions(turns_with(rider, :fell)) is some(places) {
    said.push("I found out at {places}, by falling off.")
  }

  if occasions(turns_with(rider, :wrongly_doubted)) is some(places) {
    said.push("I was wrong at {places}, and you did go on about it.")
  }

  said
}

// Whether the faker could tell that he came running, or none if there was no way to tell.
fn noticed_run(fake: Turn) -> Bool? {
  claim if fake.manner == :fake_wobble and result is some(did_run) {
    did_run == (fake.grip == :hold)
  }

  if fake.belief == :reassured or fake.outcome is :wounded | :teased { return true }
  if fake.belief is :knows(_) or fake.outcome.shows_hands { false } else { none }
}

fn gloat(fakes: [Turn]) -> Text {
  noticed = fakes.filter_map(fake => noticed_run(fake))
  is_sure = noticed.size == fakes.size
  times = match noticed.count(did_run => did_run) {
    0 => return if is_sure { "You never even ran" } else { "If you ever ran, I missed it" }
    1 => "once"
    2 => "twice"
    runs => "{runs} times"
  }

  if is_sure { "I made you run {times}" } else { "I made you run at least {times}" }
}

// Why a child who knew on this stretch didn't turn round. If it wasn't a fake, then the reason is
// what happened on the stretch before.
fn excuse(turn: Turn, earlier: [Turn]) -> Str {
  if turn.manner == :fake_wobble { return "I was busy pretending" }
  if earlier.last()?.outcome == :called_out {
    "I was still too embarrassed"
  } else {
    "I'd only just looked"
  }
}

fn what_was_hidden(rider: Pupil) -> List<Text> {
  var said = List<Text>()
  fakes = rider.diary.filter(turn => turn.manner == :fake_wobble)
  if occasions(fakes) is some(places) {
    said.push("I was only pretending to wobble at {places}. {gloat(fakes)}.")
  }

  for index, turn in rider.diary {
    if account(turn) != :knew_secretly { continue }
    reason = excuse(turn, rider.diary[..index])
    said.push("I knew at {occasion(turn)}. {how_they_knew(turn)}. But {reason}, so I didn't say.")
  }

  said
}

fn what_was_called(rider: Pupil) -> List<Text> {
  var said = List<Text>()
  if occasions(rider.diary.filter(turn => turn.is_right_call())) is some(places) {
    said.push("You called me at {places}, fair and square.")
  }

  if occasions(rider.diary.filter(turn => turn.is_wrong_call())) is some(places) {
    said.push("You were wrong to call it at {places}. I really was wobbling.")
  }

  said
}

fn what_was_missed(rider: Pupil) -> List<Text> {
  name = rider.child.title
  var lines = List<Text>()
  if occasions(turns_with(rider, :wondered)) is some(places) {
    lines.push("You admit to letting go at {places}. {name} had wondered, but didn't know.")
  }

  missed = turns_with(rider, :had_no_idea)
  if occasions(missed) is some(places) {
    yards = missed.sum(turn => Int(turn.stretch.place.yards))
    lines.push(
      "You admit to letting go at {places}. {name} had no idea at the time. "
        + "\"That's {yards} yards! By MYSELF?\""
    )
  }

  lines
}

fn one_child(rider: Pupil) -> List<Text> {
  name = rider.child.title
  var lines: List<Text> = ["", order(rider.child), "{name}: \"{confession(rider.mind.habit)}\""]
  lines.push(
    "{name}: \"If I ever fake a wobble, there's one way to spot it. {rider.tell.sentence}\""
  )
  if rider.diary.is_empty() { lines.push("{name}: \"Not that I ever got a go.\"") }

  for said in [what_was_seen(rider), what_was_hidden(rider), what_was_called(rider)] {
    if not said.is_empty() { lines.push("{name}: \"{said.join(" ")}\"") }
  }

  lines + what_was_missed(rider)
}

// The child who kept pedaling has the last word. The others have nothing to add.
fn last_word(rider: Pupil) -> List<Text> {
  name = rider.child.title
  known = turns_with(rider, :knew_gladly)
  first = known.first() else return []

  var said =
    "I stopped looking back at {occasion(first)}. {how_they_knew(first)}, so I knew. And I "
      + "was still going."
  if occasions(known[1..]) is some(places) { said.add(" I could tell at {places} too.") }

  var lines: List<Text> = [
    "",
    "{name} waits until the others are busy with a wasp.",
    "{name}: \"{said}\"",
  ]
  if occasions(turns_with(rider, :did_not_check)) is some(places) {
    lines.push("You admit to letting go at {places}. {name} couldn't tell, and didn't mind.")
  }

  if occasions(turns_with(rider, :had_his_word)) is some(places) {
    lines.push("You admit to meaning it when you said no at {places}. {name} had only your word.")
  }

  lines.push("You: \"If you knew, why did you ask?\"")
  lines.push("{name}: \"I like hearing you answer.\"")
  lines
}

pub fn chat(pupils: [Pupil]) -> List<Text> {
  opening: List<Text> = [
    "",
    "=== Ice cream ===",
    "You all sit on a wall. There is one rule in this family, which is that nobody fibs while "
      + "holding a cone.",
  ]
  opening + pupils.flat_map(rider => one_child(rider)) + pupils.flat_map(rider => last_word(rider))
}

expect and_list(["a"]) == "a"
expect and_list(["a", "b", "c"]) == "a, b and c"
