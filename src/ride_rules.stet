// The rules that `Pupil.ride` is proved to keep, on any one stretch. `before` and `after` are the
// child's state on either side of it. The game calls nothing here, and these are worded apart from
// the code that they check, so that one slip can't change both.
part of pupil

// Yards pile up when he lets go, and are banked only when he takes hold: by choice, or by strolling
// up to a faker who has stopped. They're lost only when the child sees his hands.
spec fn yards_follow_grip(before: Stake, after: Stake, turn: Turn) -> Bool {
  yards = turn.stretch.place.yards
  newly_alone = if turn.grip == :let_go { yards } else { 0 }
  newly_banked = match turn.grip {
    :hold => before.pile
    :let_go if turn.outcome == :called_out => before.pile + yards
    :let_go => 0
  }

  after.alone == before.alone + newly_alone
    and after.banked == before.banked + newly_banked
    and (after.pile > 0) == (turn.grip == :let_go and turn.outcome == :rode_on)
    and (turn.outcome.shows_hands or after.lost == before.lost)
}

// What it costs to be found with empty hands after a fib, wherever that happens.
spec fn pays_for_fib(before: Mind, after: Mind, was_promise: Bool) -> Bool {
  after.trust == max(before.trust - if was_promise { 4 } else { 2 }, 0)
    and after.has_seen_broken_promise == (before.has_seen_broken_promise or was_promise)
}

// Being caught costs trust, and being wrongly doubted earns it, as far as the scale goes. The truth
// never lowers it.
spec fn trust_is_fair(before: Mind, after: Mind, turn: Turn) -> Bool {
  is_found_out =
    turn.grip == :let_go and turn.answer is :yes | :promise and turn.outcome != :rode_on
  is_truthful = turn.answer != :call and (turn.grip == :hold) == (turn.answer != :no)

  (if is_found_out { pays_for_fib(before, after, turn.answer == :promise) })
    and (if is_truthful { after.trust >= before.trust })
    and (if turn.outcome == :teased { after.trust < before.trust or after.trust == 0 })
    and (if turn.outcome == :wounded { after.trust > before.trust or after.trust == 10 })
    and (if turn.outcome == :rode_on { after.trust == before.trust })
}

// A right call costs neither trust nor yards. A wrong one costs 2 trust, or after a fall all of it.
spec fn call_is_fair(before: Pupil, after: Pupil, turn: Turn) -> Bool {
  if turn.answer != :call { return true }
  match turn.manner {
    :fake_wobble => after.mind.trust == before.mind.trust and after.stake.lost == before.stake.lost
    :real_wobble => after.mind.trust
      == if turn.grip == :hold { max(before.mind.trust - 2, 0) } else { 0 }
    :chatting | :quiet => true
  }
}

// A fake takes 6 confidence, and does no harm. Confidence grows by 2 at most, and not by a fall.
spec fn fakes_come_with_practice(before: Mind, after: Mind, turn: Turn) -> Bool {
  (if turn.manner == :fake_wobble { before.confidence >= 6 and turn.outcome != :toppled })
    and after.confidence <= before.confidence + if turn.outcome == :toppled { 0 } else { 2 }
}

// The chosen child gets in on it by really knowing, and then stays that way. Letting go by a window
// is all that it takes.
spec fn only_chosen_gets_in_on_it(before: Pupil, after: Pupil, turn: Turn) -> Bool {
  (was, now) = (before.mind.stage, after.mind.stage)
  finds_out = was == :chosen and turn.belief is :knows(_)
  is_seen_in_window =
    turn.grip == :let_go and chosen.is_about_to_find_out(before, turn.stretch.place)

  turn.is_in_on_it == (was == :in_on_it or finds_out)
    and turn.is_in_on_it == (now == :in_on_it)
    and (now == :learning) == (was == :learning)
    and (if is_seen_in_window { turn.is_in_on_it })
}

// The habits have teeth: short of a real wobble, a clue that gives him away is always noticed.
spec fn clues_are_noticed(habit: Habit, wind: Wind, turn: Turn) -> Bool {
  place = turn.stretch.place
  has_clue = match habit {
    :checks_shadow => place.light == :sun_behind
    :listens => place.sound == :hushed and wind == :wheezing
    :goes_quiet => false
  }

  if has_clue and turn.grip == :let_go and turn.manner != :real_wobble { turn.belief is :knows(_) }
}

// The evidence that goes in the diary was there for this child to see or hear.
spec fn evidence_was_there(habit: Habit, wind: Wind, turn: Turn) -> Bool {
  :knows(evidence) = turn.belief else return true
  place = turn.stretch.place
  match evidence {
    :shadow_apart => habit == :checks_shadow and place.light == :sun_behind
    :distant_wheeze => habit == :listens and place.sound == :hushed and wind == :wheezing
    :no_footsteps => turn.manner == :fake_wobble and place.sound == :hushed
    :reflection => park.is_on_home_straight(place)
  }
}

// A child who knows or has doubts turns round, unless in on it, busy faking or only just shown up.
// A promise may settle a doubt, until he's caught breaking one. Saying no makes any child look who
// isn't in on it.
spec fn looks_unless_excused(before: Pupil, turn: Turn) -> Bool {
  looks = turn.outcome.shows_hands
  is_excused = turn.is_in_on_it or turn.manner == :fake_wobble or was_just_shown_up(before.diary)
  may_be_settled = turn.answer == :promise and not before.mind.has_seen_broken_promise

  (if turn.belief is :knows(_) { looks or is_excused })
    and (if turn.belief is :suspects(_) { looks or is_excused or may_be_settled })
    and (if turn.answer == :no { turn.outcome != :rode_on or turn.is_in_on_it })
}

// Unless he says no, a look takes a doubt or a clue. A child who's faking or embarrassed never
// takes one.
spec fn looks_only_with_reason(before: Mind, turn: Turn) -> Bool {
  if turn.outcome is :caught | :wounded {
    turn.belief is :suspects(_) | :knows(_)
      and turn.manner != :fake_wobble
      and not before.is_embarrassed
  }
}

// On a lap, a plain yes never stops the child who has gone quiet from turning. And unless he says
// no, that child never turns without going quiet first.
spec fn goes_quiet_before_turning(habit: Habit, turn: Turn) -> Bool {
  if habit != :goes_quiet { return true }
  if turn.manner == :quiet {
    turn.answer != :yes or park.is_on_home_straight(turn.stretch.place) or turn.outcome != :rode_on
  } else {
    turn.answer == :no or not turn.outcome.shows_hands or turn.outcome == :toppled
  }
}

// A broken promise is never forgotten, and a child is embarrassed just after being shown up.
spec fn remembers_who_was_wrong(before: Mind, after: Mind, turn: Turn) -> Bool {
  (if before.has_seen_broken_promise { after.has_seen_broken_promise })
    and after.is_embarrassed == (turn.outcome is :wounded | :teased | :called_out)
}
