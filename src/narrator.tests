import ./mind { Habit, Manner, Whims }
import ./park { Place }
import ./pupil { Child }

const calm = Whims { hunch: 11, daydream: 11, mischief: 11 }

// A child who's good enough to fake anywhere, and has had no sign of him for ages.
fn old_hand(child: Child, habit: Habit) -> Pupil {
  var rider = Pupil.new(child, habit, :knees)
  for _ in 0..11 {
    _ = rider.ride(
      Stretch { lap: 1, place: :weir, bump: 11, flail: 0, whims: calm },
      :fresh,
      :hold,
      :yes,
    )
  }

  rider
}

// Any child can be brought to any manner, since there's a goose here.
fn rider_and_stretch(child: Child, habit: Habit, manner: Manner) -> (Pupil, Stretch) {
  var rider = old_hand(child, habit)
  rider.start_ride()
  whims = match manner {
    :quiet => Whims { ..calm, hunch: 0, daydream: 0 }
    :faking => Whims { ..calm, mischief: 0 }
    :chatting | :wobbling => calm
  }

  (
    rider,
    Stretch {
      lap: 2,
      place: :duck_pond,
      bump: if manner == :wobbling { 0 } else { 11 },
      flail: 0,
      whims,
    },
  )
}

test "every wording of a manner gives its own clue, and no other" {
  (child, manner) = (each(Child.all), each(Manner.all))
  (rider, stretch) = rider_and_stretch(child, each(Habit.all), manner)
  expect rider.manner(stretch) == manner

  // Chatter is the longest topic, so this goes right round each of them.
  var voice = Narrator.new(0)
  for _ in patter.chatter(child) {
    text = voice.scene(rider, stretch).join(" ")
    expect text.contains("quiet") == (manner == :quiet)
    expect text.contains("{child.title}: \"") == (manner == :chatting)
    expect text.contains("WOBBLE!") == (manner is :wobbling | :faking)
    expect text.contains("pedaling") == (manner == :faking)
    expect text.contains(" pedal") == (manner is :wobbling | :faking)
  }
}

test "every wording of a gesture points to its own habit, and no scenery does" {
  (habit, place) = (each(Habit.all), each(Place.all))
  stretch = Stretch { lap: 1, place, bump: 11, flail: 0, whims: calm }
  var voice = Narrator.new(0)
  for _ in 0..12 {
    text = voice.scene(Pupil.new(:otto, habit, :knees), stretch).join(" ")
    expect text.contains("sunlit ground") == (habit == :checks_shadow and place.light != :shade)
    expect text.contains("one ear") == (habit == :listens and place.sound == :hushed)
    expect not text.contains("quiet")
  }
}

test "the question grows more urgent as a hunch grows likelier, or in a wobble" {
  var rider = Pupil.new(:otto, :listens, :knees)
  expect question(rider, is_wobbling: true).contains("DAD.")
  for tone in patter.questions(:otto) {
    expect question(rider, is_wobbling: false) == "Otto: \"{tone}\""
    _ = rider.ride(
      Stretch { lap: 1, place: :weir, bump: 11, flail: 0, whims: calm },
      :fresh,
      :hold,
      :yes,
    )
  }
}
