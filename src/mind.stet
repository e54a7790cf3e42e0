// How a child decides. Nothing here is given the father's grip: only what can be seen and heard,
// and what the child remembers.
import ./father { Answer }
import ./outcomes { Outcome }
import ./senses { Senses }

pub const max_trust = 10
const trust_after_biscuit = 3

pub type Trust = Int where 0 <= it <= max_trust

// One throw of a twelve-sided die. Odds are counted in twelfths to match.
pub type Roll = Int where 0 <= it < 12

pub type Habit = checks_shadow | listens | goes_quiet

// How the child seems from behind, before the father chooses. A child `is_wobbling` in either kind
// of wobble, and he has to sprint for both.
pub type Manner = chatting | quiet | real_wobble | fake_wobble

pub type Evidence = shadow_apart | distant_wheeze | no_footsteps | reflection
pub type Doubt = no_shadow | no_wheeze | hunch
pub type Belief = content | reassured | suspects(Doubt) | knows(Evidence)

// Any child may *know*, on one stretch, that he has let go: that's a Belief. Only one child gets
// to be *in on it*, which lasts for the rest of the afternoon.
pub type Stage =
  | learning  // Every child starts here, and two of them stay here.
  | chosen    // Picked before the last lap, and will be in on it as soon as he or she knows.
  | in_on_it  // Was chosen and then knew, and now keeps pedaling whatever he does.

pub data Whims { hunch: Roll, daydream: Roll, mischief: Roll }

pub type Mind {
  pub readonly habit: Habit,
  pub readonly trust: Trust = 6,
  pub readonly stage: Stage = :learning,
  // One for each stretch without a fall, and one more for each that the child knows was unaided.
  // Finding him stranded at the bench counts as another unaided stretch.
  pub readonly confidence: Size = 0,
  // The stretches in a row that have gone by with no sign of him.
  unease: Size = 0,
  pub readonly has_faked: Bool = false,
  // On the stretch before, a look found his hand, or he called a fake.
  pub readonly is_embarrassed: Bool = false,
  pub readonly has_just_had_promise: Bool = false,
  has_had_promise: Bool = false,
  pub readonly has_seen_broken_promise: Bool = false,
}

pub spec fn differ_only_in_feelings(a: Mind, b: Mind) -> Bool {
  Mind { ..a, trust: b.trust, is_embarrassed: b.is_embarrassed } == b
}

pub fn Mind.new(habit: Habit) -> Mind { Mind { habit } }

pub fn Mind.become_chosen(edit self) {
  if @stage == :learning { @stage = :chosen }
}

pub fn Mind.is_sulking(self) -> Bool { @trust == 0 }

pub fn Mind.needs_biscuit(self) -> Bool { @trust < trust_after_biscuit }

// Each ride begins with nothing to worry about, and with one promise to spend.
pub fn Mind.start_ride(edit self) {
  if @needs_biscuit() { @trust = trust_after_biscuit }
  @unease = 0
  @is_embarrassed = false
  @has_had_promise = false
}

// The child who goes quiet has nothing but hunches to go on, and so has more of them.
pub fn Mind.hunch_odds(self) -> Int {
  if @is_embarrassed or @stage == :in_on_it { return 0 }
  3 * (@unease + 1) - @trust / 2 + (if @habit == :goes_quiet { 3 } else { 0 })
}

// Balance comes with confidence.
table upset_odds(confidence: Size) -> Int {
  0..=5  => 4
  6..=10 => 3
  else   => 2
}

// A first fake is on smooth ground, which gives it away. Later ones use the hazards for cover.
table fake_odds(confidence: Size, has_faked: Bool, has_hazard: Bool) -> Int {
  0..=5 | _     | _     => 0
  _     | false | false => 8
  _     | true  | true  => 8
  _     | _     | _     => 0
}

pub fn Mind.manner(self, whims: Whims, bump: Roll, has_hazard: Bool) -> Manner {
  if has_hazard and @stage != :in_on_it and bump < upset_odds(@confidence) { return :real_wobble }
  if @habit == :goes_quiet and whims.hunch < @hunch_odds() { return :quiet }
  if whims.mischief < fake_odds(@confidence, @has_faked, has_hazard) { return :fake_wobble }

  // The other two children fall quiet now and then as well, but it means nothing.
  if @habit != :goes_quiet and whims.daydream < 2 { :quiet } else { :chatting }
}

// Returns none if the child's habit has nothing to go on.
fn read_clues(habit: Habit, senses: Senses) -> Belief? {
  match habit {
    :checks_shadow => match senses.shadow {
      :unlit => none
      :missing => :suspects(:no_shadow)
      :joined => :reassured
      :apart => :knows(:shadow_apart)
    }
    :listens => match senses.breath {
      :drowned_out => none
      :unheard => :suspects(:no_wheeze)
      :close => :reassured
      :distant => :knows(:distant_wheeze)
    }
    :goes_quiet => none
  }
}

pub fn Mind.belief(self, manner: Manner, whims: Whims, senses: Senses) -> Belief {
  if manner == :real_wobble { return :content }  // There's no attention to spare.

  // It takes a good rider to look sideways.
  if @stage != :learning and senses.reflection == :apart { return :knows(:reflection) }
  if @stage != :learning and senses.reflection == :joined { return :reassured }

  // The point of a fake is to hear him come running.
  if manner == :fake_wobble and senses.footsteps == :absent { return :knows(:no_footsteps) }
  if manner == :fake_wobble and senses.footsteps == :pounding { return :reassured }

  if read_clues(@habit, senses) is some(belief) { return belief }
  if whims.hunch < @hunch_odds() { :suspects(:hunch) } else { :content }
}

pub fn Mind.would_take_promise(self) -> Bool {
  @trust >= 4 and not @has_had_promise and not @has_seen_broken_promise
}

// Whether the child is in on it, counting what he or she believes on this very stretch.
pub fn Mind.is_in_on_it_after(self, belief: Belief) -> Bool {
  @stage == :in_on_it or (@stage == :chosen and belief is :knows(_))
}

pub fn Mind.looks_back(self, manner: Manner, belief: Belief, answer: Answer) -> Bool {
  if @is_in_on_it_after(belief) { return false }
  if answer == :no { return true }

  // Nobody who was really wobbling could turn round, so looking would give the act away.
  if manner == :fake_wobble { return false }

  // It would be too embarrassing to be shown up twice running.
  if @is_embarrassed { return false }

  match belief {
    :content | :reassured => false
    :suspects(_) => not (answer == :promise and @would_take_promise())
    :knows(_) => true
  }
}

table trust_change(outcome: Outcome, answer: Answer) -> Int {
  :rode_on or :called_out | _        => 0
  :outraged               | _        => -2
  :wounded                | _        => 2
  :teased                 | _        => -1
  :owned_up               | _        => 1
  :caught or :toppled     | :yes     => -2
  :caught or :toppled     | :promise => -4
  :caught or :toppled     | :no      => 0
  :caught or :toppled     | :call    => -max_trust
}

// Weighs what he said against what came of it.
fn Mind.judge(edit self, answer: Answer, outcome: Outcome) {
  @trust = (@trust + trust_change(outcome, answer)).clamp(0, max_trust)
  if outcome is :caught | :toppled and answer == :promise { @has_seen_broken_promise = true }
}

pub fn Mind.remember(edit self, manner: Manner, belief: Belief, answer: Answer, outcome: Outcome) {
  if manner == :fake_wobble { @has_faked = true }
  if @is_in_on_it_after(belief) { @stage = :in_on_it }
  @unease = if outcome.shows_hands or belief is :reassured { 0 } else { @unease + 1 }
  @is_embarrassed = outcome is :wounded | :teased | :called_out
  @has_just_had_promise = answer == :promise
  if answer == :promise { @has_had_promise = true }
  if outcome != :toppled {
    @confidence += if belief is :knows(_) or outcome is :caught | :owned_up { 2 } else { 1 }
  }

  @judge(answer, outcome)
}

// Finding him stranded at the bench catches him in his last answer, and shows the child that he or
// she was riding alone.
pub fn Mind.remember_stranding(edit self) {
  @confidence += 2
  @judge(if @has_just_had_promise { :promise } else { :yes }, :caught)
}
