import ./dice { calm, naughty, stretch_at }
import ./mind { Habit, Manner, Whims }
import ./park { Place }
import ./pupil { Child }

// A child who's good enough to fake, at the start of a ride.
fn old_hand(child: Child, habit: Habit, has_faked: Bool) -> Pupil {
  var rider = Pupil.new(child, habit, :knees)
  for ridden in 1..=11 {
    whims = if has_faked and ridden == 11 { naughty } else { calm }
    _ = rider.ride(stretch_at(:weir, whims), :fresh, :hold, :yes)
    rider.start_ride()
  }

  rider
}

// A stretch that brings such a child to this manner. There's a goose at the duck pond.
fn stretch_for(manner: Manner, has_faked: Bool) -> Stretch {
  match manner {
    :chatting => stretch_at(:duck_pond)
    :quiet => stretch_at(:duck_pond, Whims { ..calm, hunch: 0, daydream: 0 })
    :real_wobble => stretch_at(:duck_pond, bump: 0)
    :fake_wobble => stretch_at(if has_faked { :duck_pond } else { :weir }, naughty)
  }
}

test "every wording of a manner gives its own clue, and no other" {
  (child, manner, has_faked) = (each(Child.all), each(Manner.all), each(false, true))
  (rider, stretch) = (old_hand(child, each(Habit.all), has_faked), stretch_for(manner, has_faked))
  expect rider.manner(stretch) == manner

  // Chatter is the longest topic, so this goes right round each of them.
  var voice = Narrator.new(0)
  for _ in patter.chatter(child) {
    text = voice.scene(rider, stretch).join(" ")
    expect text.contains("quiet") == (manner == :quiet)
    expect text.contains("{child.title}: \"") == (manner == :chatting)
    expect text.contains("WOBBLE!") == (manner is :real_wobble | :fake_wobble)
    expect text.contains("pedaling") == (manner == :fake_wobble and not has_faked)
    expect text.ends_with("Both knees knock.") == (manner == :fake_wobble)
    expect text.contains(" pedal") == (manner is :real_wobble | :fake_wobble)
  }
}

// Goes right round the wordings of a stretch, and returns them all.
fn audit_gestures(habit: Habit, stretch: Stretch) -> List<Text> {
  is_sunny = stretch.place.light is :sun_behind | :sun_ahead
  var voice = Narrator.new(0), wordings = List<Text>()
  for _ in 0..12 {
    text = voice.scene(Pupil.new(:otto, habit, :knees), stretch).join(" ")
    expect text.contains("sunlit ground") == (habit == :checks_shadow and is_sunny)
    expect text.contains("one ear") == (habit == :listens and stretch.place.sound == :hushed)
    wordings.push(text)
  }

  wordings
}

test "every wording of a gesture points to its own habit, and no scenery does" {
  wordings = audit_gestures(each(Habit.all), stretch_at(each(Place.all)))
  expect wordings.filter(text => text.contains("quiet")) == []
}

test "no throw of the dice hides a gesture, or lends it to another habit" (
  habit: Habit,
  stretch: Stretch,
) {
  _ = audit_gestures(habit, stretch)
}

test "the question grows more urgent as a hunch grows likelier, or in a wobble" {
  var rider = Pupil.new(:otto, :listens, :knees)
  expect question(rider, is_wobbling: true).contains("DAD.")
  for expected in [Tone.at_ease, :wary, :on_edge] {
    expect question(rider, is_wobbling: false) == "Otto: \"{patter.question(:otto, expected)}\""
    _ = rider.ride(stretch_at(:weir), :fresh, :hold, :yes)
  }
}

test "no line repeats until its topic has run out" (seed: u64) {
  var narrator = Narrator.new(seed), heard = Set<Text>()
  for _ in patter.wounds { heard.add(narrator.pick("wound", patter.wounds)) }
  expect heard.size == patter.wounds.size
}

test "a line on one topic doesn't change the next on another" (seed: u64) {
  var one = Narrator.new(seed), other = Narrator.new(seed)
  _ = one.pick("coasting", patter.coasting)
  expect one.pick("Otto", patter.chatter(:otto)) == other.pick("Otto", patter.chatter(:otto))
}
