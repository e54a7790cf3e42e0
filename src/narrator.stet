// Turns what happens into prose, including the clues to each child's habit.
import random
import ./father { Answer, Father, Grip }
import ./mind { Belief }
import ./patter { Tone }
import ./pupil { Finish, Pupil, Stretch, Turn }

// A child sounds wary, and then on edge, once the odds of a hunch reach this many twelfths.
const wary_odds = 2
const on_edge_odds = 5

// It has dice of its own, so that the wording can't affect the game.
pub type Narrator { seed: u64, next_by_topic: Map<Text, Int> = Map() }

pub fn Narrator.new(seed: u64) -> Narrator { Narrator { seed } }

// Each topic throws its own dice. If they shared, a line about his secret choice would change what
// a child said next.
fn first_line(seed: u64, topic: Str, count: Int) -> Int {
  var rng = random.stream(seed, topic.bytes.sum(byte => Int(byte)))
  rng.below(count)
}

// Goes round a topic's lines from a random start, so that none repeats until all have been used.
// That start comes from the topic's spelling, so renaming a topic changes what a seed prints.
fn Narrator.pick(edit self, topic: Str, lines: [Text]) -> Text {
  index = @next_by_topic.get(topic) else first_line(@seed, topic, lines.size)
  @next_by_topic[topic] = (index + 1) % lines.size
  lines[index]
}

pub fn ride_opening(rider: Pupil, lap: Int) -> Text {
  name = rider.child.title
  match lap {
    1 => patter.introduction(rider.child)
    2 => "{name} climbs back on. You take hold of the seat, and of yourself."
    else => "{name} swings a leg over like an old hand. Your knees have started to click."
  }
}

pub fn biscuit(rider: Pupil) -> Text {
  "{rider.child.title} won't set off until you've handed over a biscuit."
}

// A habit shows wherever it has something to go on. Fidgets are there to mislead.
fn Narrator.gesture(edit self, rider: Pupil, stretch: Stretch) -> Text? {
  name = rider.child.title
  if rider.mind.habit == :checks_shadow and stretch.place.light != :shade {
    @pick("shadow", [
      "{name}'s helmet tips toward the sunlit ground.",
      "{name} is studying the sunlit ground beside the front wheel.",
      "{name} sneaks a glance at the sunlit ground.",
    ])
  } else if rider.mind.habit == :listens and stretch.place.sound == :hushed {
    @pick("ear", [
      "{name} tilts one ear back toward you.",
      "{name} nudges the helmet strap clear of one ear.",
      "{name} rides with one ear cocked, like a terrier.",
    ])
  } else if stretch.whims.daydream >= 9 {
    @pick("fidget", [
      "{name} rings the bell at a pigeon.",
      "{name} risks a quick scratch of the nose.",
      "{name} steers carefully round a leaf.",
      "{name} nods to a passing baby.",
    ])
  } else {
    none
  }
}

fn Narrator.wobble(edit self, rider: Pupil, stretch: Stretch) -> Text {
  name = rider.child.title
  alarm = @pick("wobble", [
    "WOBBLE! \"Whoa-oa-oa!\" cries {name}.",
    "WOBBLE! {name}'s handlebars are all over the place.",
    "WOBBLE! \"I'm going! I'm going!\" yells {name}.",
    "WOBBLE! {name} is drawing a large S on the path.",
  ])

  // A practiced fake shares the real wobbles' topic, so not even the order of the lines betrays it.
  feet = if rider.manner(stretch) == :fake_wobble and not rider.mind.has_faked {
    @pick("fake", [
      "Both feet keep pedaling.",
      "Down below, two feet go on pedaling.",
      "Those feet are pedaling very nicely, considering.",
    ])
  } else {
    @pick("real", [
      "Both feet fly off the pedals.",
      "One foot is off its pedal and feeling for the floor.",
      "The pedals spin with nobody's feet on them.",
    ])
  }

  "{alarm} {feet} {rider.shown_tell(stretch).sentence}"
}

// What the father can see and hear before he chooses.
pub fn Narrator.scene(edit self, rider: Pupil, stretch: Stretch) -> List<Text> {
  name = rider.child.title
  var lines: List<Text> = [patter.scenery(stretch.place)]
  if @gesture(rider, stretch) is some(gesture) { lines.push(gesture) }

  lines.push(match rider.manner(stretch) {
    :chatting => "{name}: \"{@pick(name, patter.chatter(rider.child))}\""
    :quiet => @pick("quiet", [
      "{name} has gone quiet.",
      "{name} starts to say something, and goes quiet.",
      "{name} is being unusually quiet.",
    ])
    :real_wobble | :fake_wobble => @wobble(rider, stretch)
  })

  lines
}

pub fn hands(dad: Father, grip: Grip) -> Str {
  match (dad.grip, grip) {
    (:hold, :hold) => "You keep hold."
    (:hold, :let_go) => "One finger at a time, you let go."
    (:let_go, :hold) => "You put on a horrible spurt and grab the seat."
    (:let_go, :let_go) => "You keep your hands to yourself."
  }
}

// The tone gives away how likely a hunch is.
fn tone(hunch_odds: Int, is_wobbling: Bool) -> Tone {
  if is_wobbling or hunch_odds >= on_edge_odds { return :on_edge }
  if hunch_odds >= wary_odds { :wary } else { :at_ease }
}

pub fn question(rider: Pupil, is_wobbling: Bool) -> Text {
  if rider.mind.stage == :in_on_it {
    return "{rider.child.title}, almost singing it: \"Have you still go-ot me?\""
  }

  words = patter.question(rider.child, tone(rider.mind.hunch_odds(), is_wobbling))
  "{rider.child.title}: \"{words}\""
}

// What a child does and says before the answer comes from memory, and never from the yards or the
// diary. The game doesn't call this.
pub fn words_keep_secrets(
  voice: Narrator,
  a: Pupil,
  b: Pupil,
  stretch: Stretch,
  is_wobbling: Bool,
) -> Bool {
  claim if a.child == b.child and a.tell == b.tell and a.mind == b.mind { result }

  var one = copy voice, other = copy voice
  one.scene(a, stretch) == other.scene(b, stretch)
    and question(a, is_wobbling) == question(b, is_wobbling)
}

pub fn Narrator.answer(edit self, answer: Answer) -> Text {
  line = match answer {
    :yes => @pick("yes", patter.reassurances)
    :promise => @pick("promise", patter.promises)
    :no => @pick("no", patter.denials)
    :call => @pick("call", patter.calls)
  }

  "You: \"{line}\""
}

fn look(name: Str, belief: Belief) -> Text {
  match belief {
    :knows(:shadow_apart) => "{name} frowns down at a lone shadow on a bicycle, and looks back."
    :knows(:distant_wheeze) => "Your wheeze arrives from some way off. {name} looks back."
    :suspects(:no_shadow) =>
      "{name} hunts for something on the path, can't find it, and looks back."
    :suspects(:no_wheeze) => "You're breathing beautifully, without a sound. {name} looks back."
    :knows(:no_footsteps | :reflection) | :suspects(:hunch) | :content | :reassured =>
      "{name} looks back."
  }
}

// The child who's in on it goes by what can be seen, and not by his no.
table reply_to_no(belief: Belief) -> Str {
  :knows(_)                => "I know"
  :reassured               => "I think you have"
  :suspects(_) or :content => "That's all right"
}

// A faker can only gloat or grumble about what could be seen or heard.
fn Narrator.end_of_fake(edit self, name: Str, belief: Belief) -> Text {
  match belief {
    :reassured => "You sprint like a man on fire. " + @pick("fooled", [
      "The wobble stops at once. {name}'s shoulders are shaking.",
      "\"Phew,\" says {name}. \"That was close.\" Was that a snigger?",
      "\"You saved my life,\" says {name}, in a suspiciously level voice.",
    ])
    :knows(_) => @pick("unfooled", [
      "The wobble goes on for a bit, hopefully, and then clears up by itself.",
      "\"I said WHOA,\" says {name}, and then rides on in a dead straight line.",
      "{name} makes a miraculous recovery.",
    ])
    :suspects(_) | :content => @pick("unsure", [
      "The wobble stops as suddenly as it began.",
      "{name} throws in one more swerve, for luck, and rides on.",
      "\"That was a big one,\" says {name}, who isn't even out of breath.",
    ])
  }
}

// With nothing to report, the line is about him, unless a child who's in on it has noticed.
fn Narrator.steady_riding(edit self, name: Str, turn: Turn) -> Text {
  if turn.is_in_on_it and turn.belief is :knows(_) {
    return @pick("knowing", [
      "{name}'s head starts to turn, and then doesn't. The pedals keep going round.",
      "You can see the edge of {name}'s cheek. It's the shape it goes for a smile.",
      "\"You're doing very well,\" calls {name}, rather loudly, and keeps pedaling.",
    ])
  }

  match turn.grip {
    :hold => @pick("holding", patter.holding)
    :let_go => @pick("coasting", patter.coasting)
  }
}

// Only a child who's in on it rides on after a no or a call, and the reply to that takes the place
// of any line about a wobble.
fn Narrator.riding_on(edit self, name: Str, turn: Turn) -> Text {
  match turn.answer {
    :no => "\"{reply_to_no(turn.belief)},\" says {name}, and keeps pedaling."
    :call => "{name} just laughs, and keeps pedaling."
    :yes | :promise => match turn.manner {
      :real_wobble => "You haul the bicycle upright. {name} breathes again."
      :fake_wobble => @end_of_fake(name, turn.belief)
      :chatting | :quiet => @steady_riding(name, turn)
    }
  }
}

// What the father sees come of it. What a child knows and keeps quiet about isn't told here.
pub fn Narrator.outcome(edit self, rider: Pupil, turn: Turn) -> Text {
  name = rider.child.title
  looks = look(name, turn.belief)
  match turn.outcome {
    :rode_on => @riding_on(name, turn)
    :called_out => "{name} stops, facing front, too embarrassed to turn round. "
      + @pick("called out", patter.blushes)
    :outraged => "You haul the bicycle upright. {name} is saved, and outraged. "
      + @pick("outraged", patter.outrages)
    :wounded => "{looks} There's your hand, on the seat. {@pick("wound", patter.wounds)} "
      + "\"Sorry,\" says {name}."
    :toppled => "{name} keels gently over into {@pick("landing", patter.landings)}, unhurt, and "
      + "has an excellent view of your empty hands."
    :teased => "{name} shrieks, looks back, and finds you holding on. \"That is NOT funny.\""
    :caught => "{looks} Caught! \"{@pick("{name} accuses", patter.accusations(rider.child))}\""
    :owned_up => "{name} looks back, and slams both feet down. " + @pick("owned up", patter.pardons)
  }
}

pub const stroll = "You stroll up and take the seat."
pub const swig = "You take a swig from the flask."
pub const early_stop = "You announce that the bicycle needs a rest."

pub fn demand_hold(rider: Pupil) -> Text {
  "{rider.child.title} won't go on until you've got hold of the seat again."
}

pub fn sulk(rider: Pupil) -> Text {
  "{rider.child.title} gets off, lays the bicycle down, and walks the rest of the way."
}

pub fn finish(rider: Pupil, ending: Finish) -> Text {
  brakes = "{rider.child.title} brakes at the bench."
  match ending {
    :no_pile => "{brakes} You lean on it for a while."
    :lunged => "{brakes} You lunge, and are holding the seat, casually, when the helmet turns."
    :waited_for => "{brakes} The helmet stays facing front, for a remarkably long time, which is "
      + "plenty for you to arrange yourself with a hand on the seat."
    :stranded => "{brakes} The helmet turns. You haven't the puff for a lunge, and are discovered "
      + "some way back, holding a lamppost."
  }
}

pub fn home_straight_opening(rider: Pupil) -> Text {
  "Somewhere ahead, an ice cream van is playing Greensleeves. {rider.child.title} bags the last "
    + "go. You have almost nothing left, and there'll be no lunging at the end of this one."
}

pub fn home_straight_ending(rider: Pupil) -> Text {
  name = rider.child.title
  if rider.stake.pile == 0 {
    return "You arrive together, with your hand on the seat. \"Thanks for holding on,\" says "
      + "{name}, kindly."
  }

  "You stop running. {name} doesn't look back, and rides all the way to the van, getting smaller. "
    + "Those {rider.stake.pile} yards will never be banked. They aren't yours."
}
