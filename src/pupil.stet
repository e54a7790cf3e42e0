// One child's lesson. This is where the father's secret choice meets the child's decision, and
// where the result is written down.
part calls, ride_rules, secrets

import ./chosen
import ./father { Answer, Father, Grip, Wind }
import ./mind { Belief, Habit, Manner, Mind, Roll, Whims }
import ./outcomes { Outcome }
import ./park { Place }
import ./senses
import ./stake { Stake }
import ./tells { Tell }

// The eldest comes first.
pub table Child | title: Str {
  mabel         | "Mabel"
  otto          | "Otto"
  winnie        | "Winnie"
}

pub spec fn are_eldest_first(pupils: [Pupil]) -> Bool {
  pupils.size == 3
    and pupils[0].child == :mabel
    and pupils[1].child == :otto
    and pupils[2].child == :winnie
}

// `flail` picks the movement that a real wobble would end with.
pub data Stretch { lap: Int, place: Place, bump: Roll, flail: Roll, whims: Whims }

// What happened when the child braked at the bench.
pub type Finish = no_pile | lunged | waited_for | stranded

// What really happened on one stretch.
pub type Turn {
  pub readonly stretch: Stretch,
  pub readonly manner: Manner,
  pub readonly grip: Grip,
  pub readonly belief: Belief,
  pub readonly answer: Answer,
  pub readonly outcome: Outcome,
  pub readonly is_in_on_it: Bool,
}
  // A child who knows is never wrong.
  claim if @belief is :knows(_) { @grip == :let_go }
  // Nor is a faker who thinks that he came running.
  claim if @manner == :fake_wobble and @belief == :reassured { @grip == :hold }
  claim if @outcome is :caught | :owned_up { @grip == :let_go }
  claim if @outcome is :wounded | :teased { @grip == :hold }
  claim if @outcome is :owned_up | :teased { @answer == :no }
  claim if @outcome is :caught | :wounded { @answer is :yes | :promise }
  // Only a wobble can be called. That stops a faker who isn't in on it, and outrages a child who
  // really needed the hand that he gave.
  claim if @answer == :call { @manner is :real_wobble | :fake_wobble }
  claim (@outcome == :called_out)
    == (@answer == :call and @manner == :fake_wobble and not @is_in_on_it)
  claim (@outcome == :outraged) == (@answer == :call and @manner == :real_wobble and @grip == :hold)
  // A child falls just when he leaves a real wobble to itself.
  claim (@outcome == :toppled) == (@manner == :real_wobble and @grip == :let_go)
  // A child who's in on it keeps pedaling.
  claim if @is_in_on_it { @outcome == :rode_on }

pub fn Turn.is_right_call(self) -> Bool { @answer == :call and @manner == :fake_wobble }

pub fn Turn.is_wrong_call(self) -> Bool { @answer == :call and @manner == :real_wobble }

pub type Pupil {
  pub readonly child: Child,
  pub readonly tell: Tell,
  pub readonly mind: Mind,
  pub readonly stake: Stake = Stake.new(),
  pub readonly diary: List<Turn> = [],
  pub readonly stranded_laps: List<Int> = [],
}
  // A look that finds his hand, or a right call, excuses him for the next stretch, and no longer.
  claim if @mind.is_embarrassed { was_just_shown_up(@diary) }
  claim @mind.has_just_had_promise == has_just_promised(@diary)
  // It takes a fake that he has been shown to make the next one a practiced one.
  claim @mind.has_faked == @diary.any(turn => turn.manner == :fake_wobble)

spec fn was_just_shown_up(diary: [Turn]) -> Bool {
  diary.last() is some(turn) and turn.outcome is :wounded | :teased | :called_out
}

pub spec fn has_just_seen_empty_hands(diary: [Turn]) -> Bool {
  diary.last() is some(turn) and turn.grip == :let_go and turn.outcome.shows_hands
}

spec fn has_just_promised(diary: [Turn]) -> Bool {
  diary.last() is some(turn) and turn.answer == :promise
}

pub fn Pupil.new(child: Child, habit: Habit, tell: Tell) -> Pupil {
  claim result.mind.confidence == 0

  Pupil { child, tell, mind: Mind.new(habit) }
}

pub fn Pupil.become_chosen(edit self) {
  claim @tell == old @tell

  @mind.become_chosen()
}

pub fn Pupil.start_ride(edit self) {
  claim @mind.has_seen_broken_promise == (old @mind).has_seen_broken_promise

  @mind.start_ride()
}

pub fn Pupil.manner(self, stretch: Stretch) -> Manner {
  claim if result == :real_wobble { park.hazard(stretch.place) is not none }

  // A child's first fake is on smooth ground, and every later one is at a hazard.
  claim if result == :fake_wobble {
    (park.hazard(stretch.place) is not none) == @diary.any(turn => turn.manner == :fake_wobble)
  }

  @mind.manner(stretch.whims, stretch.bump, has_hazard: park.hazard(stretch.place) is not none)
}

// Whether there's a wobble here, real or fake.
pub fn Pupil.is_wobbling(self, stretch: Stretch) -> Bool {
  @manner(stretch) is :real_wobble | :fake_wobble
}

// The movement that a wobble here ends with.
pub fn Pupil.shown_tell(self, stretch: Stretch) -> Tell {
  // A fake always shows the child's own tell, and a real wobble never does.
  claim (result == @tell) == (@manner(stretch) == :fake_wobble)

  if @manner(stretch) == :fake_wobble {
    @tell
  } else {
    tells.other(@tell, is_heads: stretch.flail < 6)
  }
}

// Rides one stretch, and writes it in the diary.
pub fn Pupil.ride(edit self, stretch: Stretch, wind: Wind, grip: Grip, answer: Answer) -> Turn {
  proved require answer != :call or @is_wobbling(stretch)

  // The diary says what was chosen, and what the child had shown beforehand.
  claim @diary == old @diary + [result]
  claim result.stretch == stretch and result.grip == grip and result.answer == answer
  claim result.manner == (old self).manner(stretch)
  claim @mind.habit == (old @mind).habit and @tell == old @tell

  // These rules are spelled out in ride_rules.stet.
  claim yards_follow_grip(old @stake, @stake, result)
  claim trust_is_fair(old @mind, @mind, result)
  claim call_is_fair(old self, self, result)
  claim fakes_come_with_practice(old @mind, @mind, result)
  claim only_chosen_gets_in_on_it(old self, self, result)
  claim clues_are_noticed(@mind.habit, wind, result)
  claim evidence_was_there(@mind.habit, wind, result)
  claim looks_unless_excused(old self, result)
  claim looks_only_with_reason(old @mind, result)
  claim goes_quiet_before_turning(@mind.habit, result)
  claim remembers_who_was_wrong(old @mind, @mind, result)

  manner = @manner(stretch)
  belief = @mind.belief(manner, stretch.whims, senses.perceive(stretch.place, wind, grip))
  looks_back = @mind.looks_back(manner, belief, answer)
  is_in_on_it = @mind.is_in_on_it_after(belief)
  outcome = outcomes.decide(manner, grip, answer, looks_back, is_in_on_it)
  @mind.remember(manner, belief, answer, outcome)

  // A grab comes before any look, so it banks the pile whatever happens next.
  match grip {
    :hold => @stake.bank()
    :let_go => @stake.add(stretch.place.yards)
  }

  match outcome {
    :called_out => @stake.bank()
    :caught | :owned_up | :toppled => @stake.forfeit()
    :rode_on | :outraged | :wounded | :teased => {}
  }

  turn = Turn { stretch, manner, grip, belief, answer, outcome, is_in_on_it }
  @diary.push(turn)
  turn
}

// At the end of a ride the child brakes and looks round, so a pile takes a lunge to save. The
// child who's in on it just waits.
pub fn Pupil.finish_ride(edit self, lap: Int, father: Father) -> Finish {
  claim @stranded_laps
    == if result == :stranded { old @stranded_laps + [lap] } else { old @stranded_laps }
  claim @stake.pile == 0 and @stake.alone == (old @stake).alone

  // Whether the child turns round depends on the child alone, and not on where he is.
  claim (result == :waited_for) == ((old @mind).stage == :in_on_it)
  claim if result != :waited_for { (result == :no_pile) == ((old @stake).pile == 0) }
  claim if result is :lunged | :stranded { (result == :lunged) == (father.puff >= 3) }

  claim @stake.banked
    == (old @stake).banked + if result == :stranded { 0 } else { (old @stake).pile }
  claim if result == :stranded {
    pays_for_fib(old @mind, @mind, has_just_promised(@diary))
  } else {
    @mind == old @mind
  }

  if @mind.stage == :in_on_it {
    @stake.bank()
    return :waited_for
  }

  if @stake.pile == 0 { return :no_pile }
  if father.can_lunge() {
    @stake.bank()
    return :lunged
  }

  @stake.forfeit()
  @mind.remember_stranding()
  @stranded_laps.push(lap)
  :stranded
}
