// One child's lesson. This is where the father's secret choice meets the child's decision, and
// where the result is written down.
part calls, secrets

import ./father { Answer, Father, Grip, Wind }
import ./mind { Belief, Habit, Manner, Mind, Roll, Whims }
import ./outcomes { Outcome }
import ./park { Place }
import ./senses
import ./stake { Stake }
import ./tells { Tell }

// The eldest comes first.
pub table Child | title: Str {
  mabel         | "Mabel"
  otto          | "Otto"
  winnie        | "Winnie"
}

pub spec fn are_eldest_first(pupils: [Pupil]) -> Bool {
  pupils.size == 3
    and pupils[0].child == :mabel
    and pupils[1].child == :otto
    and pupils[2].child == :winnie
}

// `flail` picks the movement that a real wobble would end with.
pub data Stretch { lap: Int, place: Place, bump: Roll, flail: Roll, whims: Whims }

// What happened when the child braked at the bench.
pub type Finish = no_pile | lunged | waited_for | stranded

// What really happened on one stretch.
pub type Turn {
  pub readonly stretch: Stretch,
  pub readonly manner: Manner,
  pub readonly grip: Grip,
  pub readonly belief: Belief,
  pub readonly answer: Answer,
  pub readonly outcome: Outcome,
  pub readonly is_in_on_it: Bool,
}
  // A child who knows is never wrong.
  claim if @belief is :knows(_) { @grip == :let_go }
  // Nor is a faker who thinks that he came running.
  claim if @manner == :fake_wobble and @belief == :reassured { @grip == :hold }
  claim if @outcome is :caught | :owned_up { @grip == :let_go }
  claim if @outcome is :wounded | :teased { @grip == :hold }
  claim if @outcome is :owned_up | :teased { @answer == :no }
  claim if @outcome is :caught | :wounded { @answer is :yes | :promise }
  // Only a wobble can be called. That stops a faker who isn't in on it, and outrages a child who
  // really needed the hand that he gave.
  claim if @answer == :call { @manner is :real_wobble | :fake_wobble }
  claim (@outcome == :called_out)
    == (@answer == :call and @manner == :fake_wobble and not @is_in_on_it)
  claim (@outcome == :outraged) == (@answer == :call and @manner == :real_wobble and @grip == :hold)
  // A child falls just when he leaves a real wobble to itself.
  claim (@outcome == :toppled) == (@manner == :real_wobble and @grip == :let_go)
  // A child who's in on it keeps pedaling.
  claim if @is_in_on_it { @outcome == :rode_on }

pub fn Turn.is_right_call(self) -> Bool { @answer == :call and @manner == :fake_wobble }

pub fn Turn.is_wrong_call(self) -> Bool { @answer == :call and @manner == :real_wobble }

pub type Pupil {
  pub readonly child: Child,
  pub readonly tell: Tell,
  pub readonly mind: Mind,
  pub readonly stake: Stake = Stake.new(),
  pub readonly diary: List<Turn> = [],
  pub readonly stranded_laps: List<Int> = [],
}
  // A look that finds his hand, or a right call, excuses him for the next stretch, and no longer.
  claim if @mind.is_embarrassed { was_just_shown_up(@diary) }
  claim @mind.has_just_had_promise == has_just_promised(@diary)
  // It takes a fake that he has been shown to make the next one a practiced one.
  claim @mind.has_faked == @diary.any(turn => turn.manner == :fake_wobble)

spec fn was_just_shown_up(diary: [Turn]) -> Bool {
  diary.last() is some(turn) and turn.outcome is :wounded | :teased | :called_out
}

pub spec fn has_just_seen_empty_hands(diary: [Turn]) -> Bool {
  diary.last() is some(turn) and turn.grip == :let_go and turn.outcome.shows_hands
}

spec fn has_just_promised(diary: [Turn]) -> Bool {
  diary.last() is some(turn) and turn.answer == :promise
}

// What it costs to be found with empty hands after a fib, wherever that happens.
spec fn pays_for_fib(before: Mind, after: Mind, was_promise: Bool) -> Bool {
  after.trust == max(before.trust - if was_promise { 4 } else { 2 }, 0)
    and after.has_seen_broken_promise == (before.has_seen_broken_promise or was_promise)
}

pub fn Pupil.new(child: Child, habit: Habit, tell: Tell) -> Pupil {
  claim result.mind.confidence == 0

  Pupil { child, tell, mind: Mind.new(habit) }
}

pub fn Pupil.become_chosen(edit self) {
  claim @tell == old @tell

  @mind.become_chosen()
}

pub fn Pupil.start_ride(edit self) {
  claim @mind.has_seen_broken_promise == (old @mind).has_seen_broken_promise

  @mind.start_ride()
}

pub fn Pupil.manner(self, stretch: Stretch) -> Manner {
  claim if result == :real_wobble { park.hazard(stretch.place) is not none }

  // A child's first fake is on smooth ground, and every later one is at a hazard.
  claim if result == :fake_wobble {
    (park.hazard(stretch.place) is not none) == @diary.any(turn => turn.manner == :fake_wobble)
  }

  @mind.manner(stretch.whims, stretch.bump, has_hazard: park.hazard(stretch.place) is not none)
}

// Whether there's a wobble here, real or fake.
pub fn Pupil.is_wobbling(self, stretch: Stretch) -> Bool {
  @manner(stretch) is :real_wobble | :fake_wobble
}

// The movement that a wobble here ends with.
pub fn Pupil.shown_tell(self, stretch: Stretch) -> Tell {
  // A fake always shows the child's own tell, and a real wobble never does.
  claim (result == @tell) == (@manner(stretch) == :fake_wobble)

  if @manner(stretch) == :fake_wobble {
    @tell
  } else {
    tells.other(@tell, is_heads: stretch.flail < 6)
  }
}

pub fn Pupil.ride(edit self, stretch: Stretch, wind: Wind, grip: Grip, answer: Answer) -> Turn {
  proved require answer != :call or @is_wobbling(stretch)

  // The diary says what was chosen, and what the child had shown beforehand.
  claim @diary == old @diary + [result]
  claim result.stretch == stretch and result.grip == grip and result.answer == answer
  claim result.manner == (old self).manner(stretch)
  claim @mind.habit == (old @mind).habit and @tell == old @tell

  // Yards pile up when he lets go, and are banked only when he takes hold: by choice, or by
  // strolling up to a faker who has stopped.
  claim @stake.alone == (old @stake).alone + if grip == :let_go { stretch.place.yards } else { 0 }
  claim @stake.banked
    == (old @stake).banked + match grip {
      :hold => (old @stake).pile
      :let_go if result.outcome == :called_out => (old @stake).pile + stretch.place.yards
      :let_go => 0
    }

  claim (@stake.pile > 0) == (grip == :let_go and result.outcome == :rode_on)
  claim if not result.outcome.shows_hands { @stake.lost == (old @stake).lost }

  // Being caught costs trust, and being wrongly doubted earns it, as far as the scale goes.
  claim if grip == :let_go and answer is :yes | :promise and result.outcome != :rode_on {
    pays_for_fib(old @mind, @mind, answer == :promise)
  }

  claim if result.outcome == :teased { @mind.trust < (old @mind).trust or @mind.trust == 0 }
  claim if result.outcome == :wounded { @mind.trust > (old @mind).trust or @mind.trust == 10 }
  claim if result.outcome == :rode_on { @mind.trust == (old @mind).trust }
  claim if answer != :call and (grip == :hold) == (answer != :no) {
    @mind.trust >= (old @mind).trust
  }

  // A right call costs neither trust nor yards. A wrong one costs 2 trust, or after a fall all of
  // it.
  claim if answer == :call and result.manner == :fake_wobble {
    @mind.trust == (old @mind).trust and @stake.lost == (old @stake).lost
  }

  claim if answer == :call and result.manner == :real_wobble {
    @mind.trust == if grip == :hold { max((old @mind).trust - 2, 0) } else { 0 }
  }

  // Fakes come with practice, and do no harm.
  claim if result.manner == :fake_wobble {
    (old @mind).confidence >= 6 and result.outcome != :toppled
  }

  claim @mind.confidence <= (old @mind).confidence + if result.outcome == :toppled { 0 } else { 2 }

  // It takes real knowledge to get in on it, and after that there's no looking back.
  claim result.is_in_on_it == (@mind.stage == :in_on_it)
  claim if (old @mind).stage == :in_on_it {
    result.is_in_on_it
  } else {
    result.is_in_on_it == ((old @mind).stage == :chosen and result.belief is :knows(_))
  }

  claim (@mind.stage == :learning) == ((old @mind).stage == :learning)

  // Letting go by a window is all that it takes for the chosen child.
  claim if (old @mind).stage == :chosen
      and grip == :let_go
      and park.is_on_home_straight(stretch.place) {
    result.is_in_on_it
  }

  // The habits have teeth: short of a real wobble, a clue that gives him away is always noticed.
  claim if grip == :let_go and result.manner != :real_wobble {
    match @mind.habit {
      :checks_shadow => stretch.place.light != :sun_behind or result.belief is :knows(_)
      :listens => stretch.place.sound == :noisy or wind != :wheezing or result.belief is :knows(_)
      :goes_quiet => true
    }
  }

  // The evidence that goes in the diary was there for this child to see or hear.
  claim if result.belief is :knows(evidence) {
    match evidence {
      :shadow_apart => @mind.habit == :checks_shadow and stretch.place.light == :sun_behind
      :distant_wheeze =>
        @mind.habit == :listens and stretch.place.sound == :hushed and wind == :wheezing
      :no_footsteps => result.manner == :fake_wobble and stretch.place.sound == :hushed
      :reflection => park.is_on_home_straight(stretch.place)
    }
  }

  // A child who knows turns round, unless in on it, busy faking or only just shown up.
  claim if result.belief is :knows(_) and not result.outcome.shows_hands {
    result.is_in_on_it or result.manner == :fake_wobble or was_just_shown_up(old @diary)
  }

  // So does a child who has doubts. A promise may settle those, until he's caught breaking one.
  claim if result.belief is :suspects(_) and not result.outcome.shows_hands {
    result.is_in_on_it
      or result.manner == :fake_wobble
      or was_just_shown_up(old @diary)
      or (answer == :promise and not (old @mind).has_seen_broken_promise)
  }

  claim if (old @mind).has_seen_broken_promise { @mind.has_seen_broken_promise }

  // Saying no makes any child look who isn't in on it.
  claim if answer == :no and result.outcome == :rode_on { result.is_in_on_it }

  // Otherwise it takes a doubt or a clue, and a child who has one of those excuses never looks.
  claim if result.outcome is :caught | :wounded {
    result.belief is :suspects(_) | :knows(_)
      and result.manner != :fake_wobble
      and not (old @mind).is_embarrassed
  }

  claim @mind.is_embarrassed == (result.outcome is :wounded | :teased | :called_out)

  // On a lap, a plain yes never stops the child who has gone quiet from turning.
  claim if @mind.habit == :goes_quiet and result.manner == :quiet and answer == :yes {
    park.is_on_home_straight(stretch.place) or result.outcome != :rode_on
  }

  // Unless he tells them to, the child who goes quiet never turns without going quiet first.
  claim if @mind.habit == :goes_quiet and answer != :no and result.manner != :quiet {
    not result.outcome.shows_hands or result.outcome == :toppled
  }

  manner = @manner(stretch)
  belief = @mind.belief(manner, stretch.whims, senses.perceive(stretch.place, wind, grip))
  looks_back = @mind.looks_back(manner, belief, answer)
  is_in_on_it = @mind.is_in_on_it_after(belief)
  outcome = outcomes.decide(manner, grip, answer, looks_back, is_in_on_it)
  @mind.remember(manner, belief, answer, outcome)

  // A grab comes before any look, so it banks the pile whatever happens next.
  match grip {
    :hold => @stake.bank()
    :let_go => @stake.add(stretch.place.yards)
  }

  match outcome {
    :called_out => @stake.bank()
    :caught | :owned_up | :toppled => @stake.forfeit()
    :rode_on | :outraged | :wounded | :teased => {}
  }

  turn = Turn { stretch, manner, grip, belief, answer, outcome, is_in_on_it }
  @diary.push(turn)
  turn
}

// At the end of a ride the child brakes and looks round, so a pile takes a lunge to save. The
// child who's in on it just waits.
pub fn Pupil.finish_ride(edit self, lap: Int, father: Father) -> Finish {
  claim @stranded_laps
    == if result == :stranded { old @stranded_laps + [lap] } else { old @stranded_laps }
  claim @stake.pile == 0 and @stake.alone == (old @stake).alone

  // Whether the child turns round depends on the child alone, and not on where he is.
  claim (result == :waited_for) == ((old @mind).stage == :in_on_it)
  claim if result != :waited_for { (result == :no_pile) == ((old @stake).pile == 0) }
  claim if result is :lunged | :stranded { (result == :lunged) == (father.puff >= 3) }

  claim @stake.banked
    == (old @stake).banked + if result == :stranded { 0 } else { (old @stake).pile }
  claim if result == :stranded {
    pays_for_fib(old @mind, @mind, has_just_promised(@diary))
  } else {
    @mind == old @mind
  }

  if @mind.stage == :in_on_it {
    @stake.bank()
    return :waited_for
  }

  if @stake.pile == 0 { return :no_pile }
  if father.can_lunge() {
    @stake.bank()
    return :lunged
  }

  @stake.forfeit()
  @mind.remember_stranding()
  @stranded_laps.push(lap)
  :stranded
}
