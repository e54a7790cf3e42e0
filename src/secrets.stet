// Proofs that the children don't cheat. The game calls nothing here.
//
// Each is about two afternoons in which he has made different secret choices. The child's yards and
// diary record those, so they may differ in any way. What the child remembers is the same.
part of pupil

// Whether this child has no way to tell a held seat from an empty one here. It's worded from the
// park and the habits, and doesn't use the senses that it checks.
spec fn is_hidden(habit: Habit, manner: Manner, place: Place, wind: Wind) -> Bool {
  if park.is_on_home_straight(place) { return false }
  if manner == :real_wobble or (manner == :fake_wobble and place.sound == :hushed) { return false }
  match habit {
    :checks_shadow => place.light != :sun_behind
    :listens => place.sound == :noisy or wind != :wheezing
    :goes_quiet => true
  }
}

// No earlier secret shows in a child's manner, and that includes a real wobble.
pub proof fn manner_keeps_secrets(a: Pupil, b: Pupil, stretch: Stretch) {
  require a.mind == b.mind

  claim a.manner(stretch) == b.manner(stretch)
}

// The father in one of the two afternoons.
pub data Follower { wind: Wind, grip: Grip }

spec fn seem_alike(habit: Habit, manner: Manner, place: Place, a: Follower, b: Follower) -> Bool {
  is_heard = habit == :listens and place.sound == :hushed
  (a.wind == b.wind or not is_heard)
    and (a.grip == b.grip or is_hidden(habit, manner, place, a.wind))
}

// Nor does one show in what the child believes or decides. The two children end up remembering the
// same, so this applies again on the next stretch, until a look finds something different.
pub fn ride_keeps_secrets(
  a: Pupil,
  b: Pupil,
  behind_a: Follower,
  behind_b: Follower,
  stretch: Stretch,
  answer: Answer,
) -> Bool {
  require answer != :call or (a.is_wobbling(stretch) and b.is_wobbling(stretch))

  claim if a.mind == b.mind
      and seem_alike(a.mind.habit, a.manner(stretch), stretch.place, behind_a, behind_b) {
    result
  }

  var one = copy a, other = copy b
  turn = one.ride(stretch, behind_a.wind, behind_a.grip, answer)
  other_turn = other.ride(stretch, behind_b.wind, behind_b.grip, answer)
  did_see_difference = turn.outcome.shows_hands and behind_a.grip != behind_b.grip

  turn.belief == other_turn.belief
    and turn.outcome.shows_hands == other_turn.outcome.shows_hands
    and (did_see_difference or (turn.outcome == other_turn.outcome and one.mind == other.mind))
}

// Nor between rides, unless the child finds him stranded in just one of the afternoons.
pub fn bench_keeps_secrets(
  a: Pupil,
  b: Pupil,
  dad_a: Father,
  dad_b: Father,
  lap: Int,
  gets_chosen: Bool,
) -> Bool {
  claim if a.mind == b.mind { result }

  var one = copy a, other = copy b
  is_stranded = one.finish_ride(lap, dad_a) == :stranded
  if is_stranded != (other.finish_ride(lap, dad_b) == :stranded) { return true }

  if gets_chosen {
    one.become_chosen()
    other.become_chosen()
  }

  one.start_ride()
  other.start_ride()
  one.mind == other.mind
}
