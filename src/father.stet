// The father's side of the bicycle: his hands, his breath and his flask.

pub const max_puff = 5
const swig_puff = 2
const lunge_puff = 3

pub type Puff = Int where 0 <= it <= max_puff
pub type Grip = hold | let_go
pub type Answer = yes | promise | no | call
pub type Wind = fresh | wheezing | honking

pub type Father {
  pub readonly puff: Puff,
  pub readonly grip: Grip = :hold,
  pub readonly has_tea: Bool = true,
}

pub fn Father.new(puff: Puff) -> Father { Father { puff } }

pub fn Father.start_ride(edit self, puff: Puff) {
  @puff = puff
  @grip = :hold
}

pub fn Father.wind(self) -> Wind {
  match @puff {
    0..=1 => :honking
    2..=4 => :wheezing
    else => :fresh
  }
}

// Catching up costs more than keeping up, and the sprint for a wobble costs more again.
pub fn Father.cost_to_hold(self, is_wobbling: Bool) -> Int {
  (if @grip == :hold { 1 } else { 2 }) + (if is_wobbling { 1 } else { 0 })
}

pub fn Father.can_hold(self, is_wobbling: Bool) -> Bool { @cost_to_hold(is_wobbling) <= @puff }

// Whether he can reach the seat from behind, as the child brakes at the bench.
pub fn Father.can_lunge(self) -> Bool { @puff >= lunge_puff }

pub fn Father.run(edit self, grip: Grip, is_wobbling: Bool) {
  require grip == :let_go or @can_hold(is_wobbling)
  proved require grip == :let_go or @can_hold(is_wobbling)

  claim @grip == grip
  claim if grip == :hold { @puff < old @puff } else { @puff >= old @puff }

  @puff = match grip {
    :hold => @puff - @cost_to_hold(is_wobbling)
    :let_go => min(@puff + 1, max_puff)
  }

  @grip = grip
}

// A child has stopped and waited for him, so there's no catching up to pay for.
pub fn Father.take_hold(edit self) {
  claim @grip == :hold and @puff == old @puff

  @grip = :hold
}

pub fn Father.drink(edit self) {
  proved require @has_tea

  claim @puff == min(old @puff + 2, 5) and @grip == old @grip and not @has_tea

  @puff = min(@puff + swig_puff, max_puff)
  @has_tea = false
}

test "holding costs one puff, grabbing two, and a sprint one more" {
  var father = Father.new(5)
  father.run(:hold, false)
  expect father.puff == 4
  father.run(:let_go, false)
  expect father.puff == 5
  father.run(:let_go, true)
  expect father.puff == 5
  father.run(:hold, false)
  expect father.puff == 3
  father.run(:hold, true)
  expect father.puff == 1
  expect father.can_hold(false) and not father.can_hold(true)
}

expect [0, 1, 2, 4, 5].map(puff => Father.new(puff).wind())
  == [:honking, :honking, :wheezing, :wheezing, :fresh]
