import ./dice { naughty, stretch_at }

// The child who checks shadows, after 45 unnoticed yards in the shade.
fn with_pile() -> Pupil {
  var pupil = Pupil.new(:mabel, :checks_shadow, :knees)
  _ = pupil.ride(stretch_at(:weir), :fresh, :let_go, :yes)
  _ = pupil.ride(stretch_at(:chestnuts), :fresh, :let_go, :yes)
  pupil
}

fn Pupil.score(self) -> (Int, Int, Int) { (@stake.pile, @stake.banked, @mind.trust) }

test "yards alone pile up, and a grab banks them" {
  var pupil = with_pile()
  expect pupil.score() == (45, 0, 6)
  expect pupil.ride(stretch_at(:rose_garden), :fresh, :hold, :yes).outcome == :rode_on
  expect pupil.score() == (0, 45, 6)
}

test "caught with empty hands, he loses the pile and some trust" {
  var pupil = with_pile()
  expect pupil.ride(stretch_at(:rose_garden), :fresh, :let_go, :yes).outcome == :caught
  expect pupil.score() == (0, 0, 4)
}

test "a broken promise costs double" {
  var pupil = with_pile()
  expect pupil.ride(stretch_at(:rose_garden), :fresh, :let_go, :promise).outcome == :caught
  expect pupil.score() == (0, 0, 2)
}

test "a grab comes before the look, so he banks the pile and gets to act wounded" {
  var pupil = with_pile()
  expect pupil.ride(stretch_at(:sundial), :fresh, :hold, :yes).outcome == :wounded
  expect pupil.score() == (0, 45, 8)
}

test "owning up loses the pile but earns trust" {
  var pupil = with_pile()
  expect pupil.ride(stretch_at(:aviary), :fresh, :let_go, :no).outcome == :owned_up
  expect pupil.score() == (0, 0, 7)
}

test "saying no while holding on is a fib, and costs 1 trust" {
  var pupil = with_pile()
  expect pupil.ride(stretch_at(:aviary), :fresh, :hold, :no).outcome == :teased
  expect pupil.score() == (0, 45, 5)
}

// Otherwise the proof of `ride_keeps_secrets` might hold only because it always returns true.
test "a clue that can be seen or heard does give the secret away" {
  (habit, place, wind) = each(
    (Habit.checks_shadow, Place.rose_garden, Wind.fresh),
    (Habit.listens, Place.chestnuts, Wind.wheezing),
  )

  otto = Pupil.new(:otto, habit, :knees)
  (holding, trailing) = (Follower { wind, grip: :hold }, Follower { wind, grip: :let_go })
  expect not ride_keeps_secrets(otto, otto, holding, trailing, stretch_at(place), :yes)
}

fn trailing_with(puff: Int) -> Father {
  var father = Father.new(puff - 1)
  father.run(:let_go, false)
  father
}

test "at the bench, three puff saves the pile and two doesn't" {
  var saved = with_pile(), dropped = with_pile()
  expect saved.finish_ride(1, trailing_with(3)) == :lunged
  expect saved.score() == (0, 45, 6)
  expect saved.finish_ride(1, trailing_with(2)) == :no_pile
  expect dropped.finish_ride(1, trailing_with(2)) == :stranded
  expect dropped.score() == (0, 0, 4)
}

test "a child with no trust left sulks until the next ride's biscuit" {
  var pupil = with_pile()
  for _ in 0..2 {
    _ = pupil.ride(stretch_at(:rose_garden), :fresh, :let_go, :promise)
  }

  expect pupil.mind.is_sulking()
  pupil.start_ride()
  expect pupil.mind.trust == 3
}

test "a real wobble needs a hand, or it ends in a fall" {
  var held = with_pile(), dropped = with_pile()
  expect held.is_wobbling(stretch_at(:duck_pond, bump: 0))
  expect held.ride(stretch_at(:duck_pond, bump: 0), :fresh, :hold, :yes).outcome == :rode_on
  expect held.score() == (0, 45, 6)
  expect dropped.ride(stretch_at(:duck_pond, bump: 0), :fresh, :let_go, :yes).outcome == :toppled
  expect dropped.score() == (0, 0, 4)
}

test "real wobbles need a hazard, and grow rarer with confidence, whatever has been banked" {
  var pupil = Pupil.new(:mabel, :checks_shadow, :knees)
  grips: [Grip; 2] = [each(Grip.all), :hold]
  for confidence, odds in [4, 4, 4, 4, 4, 4, 3, 3, 3, 3, 3, 2, 2, 2, 2, 2] {
    expect pupil.mind.confidence == confidence
    for bump in 0..12 {
      expect pupil.manner(stretch_at(:weir, bump: bump)) != :real_wobble
      expect (pupil.manner(stretch_at(:duck_pond, bump: bump)) == :real_wobble) == (bump < odds)
    }

    pupil.start_ride()  // Otherwise she'd grow uneasy, and look.
    _ = pupil.ride(stretch_at(:weir), :fresh, grips[confidence % 2], :yes)
  }

  expect pupil.stake.banked == if grips[0] == :let_go { 200 } else { 0 }
}

test "a chosen child who sees the truth keeps pedaling, and goes on keeping it to themselves" {
  var pupil = with_pile()
  pupil.become_chosen()
  expect not pupil.ride(stretch_at(:weir), :fresh, :let_go, :yes).is_in_on_it
  expect pupil.ride(stretch_at(:rose_garden), :fresh, :let_go, :yes).is_in_on_it
  expect pupil.ride(stretch_at(:duck_pond, bump: 0), :fresh, :let_go, :no).outcome == :rode_on
  expect pupil.finish_ride(1, trailing_with(1)) == :waited_for
  expect pupil.score() == (0, 105, 6)
}

test "a child who finds a promise broken at the bench never takes another" {
  var pupil = Pupil.new(:mabel, :checks_shadow, :knees)
  for _ in 0..4 { _ = pupil.ride(stretch_at(:aviary), :fresh, :let_go, :no) }
  expect pupil.ride(stretch_at(:sundial), :fresh, :let_go, :promise).outcome == :rode_on
  expect pupil.finish_ride(1, trailing_with(2)) == :stranded
  pupil.start_ride()
  expect pupil.mind.trust >= 4
  expect pupil.ride(stretch_at(:sundial), :fresh, :let_go, :promise).outcome == :caught
}

// A child who has 45 yards on the pile, and just enough confidence to fake.
fn faker() -> Pupil {
  var pupil = Pupil.new(:mabel, :checks_shadow, :knees)
  for _ in 0..4 {
    _ = pupil.ride(stretch_at(:rose_garden), :fresh, :hold, :yes)
  }

  _ = pupil.ride(stretch_at(:weir), :fresh, :let_go, :yes)
  _ = pupil.ride(stretch_at(:chestnuts), :fresh, :let_go, :yes)
  pupil
}

test "a right call banks the pile, and this stretch too if he had let go" {
  (grip, banked) = each((Grip.let_go, 70), (Grip.hold, 45))
  var pupil = faker()
  expect pupil.ride(stretch_at(:weir, naughty), :fresh, grip, :call).outcome == :called_out
  expect pupil.score() == (0, banked, 6)
}

test "a right call buys one stretch without a check, but not on another ride" {
  var pupil = faker()
  _ = pupil.ride(stretch_at(:weir, naughty), :fresh, each(Grip.all), :call)
  if each(true, false) {
    expect pupil.ride(stretch_at(:long_meadow), :fresh, :let_go, :yes).outcome == :rode_on
  } else {
    pupil.start_ride()
  }

  expect pupil.ride(stretch_at(:long_meadow), :fresh, :let_go, :yes).outcome == :caught
}

test "a child who's in on it, even as of this stretch, takes a call as a yes" {
  var called = faker()
  called.become_chosen()
  var told = copy called
  expect called.ride(stretch_at(:yew_hedge, naughty), :fresh, :let_go, :call).outcome == :rode_on
  _ = told.ride(stretch_at(:yew_hedge, naughty), :fresh, :let_go, :yes)
  expect called.mind == told.mind and called.score() == (60, 0, 6)
}

test "a wrong call costs 2 trust if he holds on, and everything if he doesn't" {
  var held = with_pile(), dropped = with_pile()
  expect held.ride(stretch_at(:duck_pond, bump: 0), :fresh, :hold, :call).outcome == :outraged
  expect held.score() == (0, 45, 4) and held.mind.would_take_promise()
  expect dropped.ride(stretch_at(:duck_pond, bump: 0), :fresh, :let_go, :call).outcome == :toppled
  expect dropped.score() == (0, 0, 0)
}
