// Everything that's left to chance. It's all settled from the seed before the first choice, so no
// choice can change how the dice fall.
import random
import ./father { Puff }
import ./mind { Habit, Roll, Whims }
import ./park { Place }
import ./pupil { Child, Pupil, Stretch }
import ./tells { Tell }

// The father's puff at the start of each ride, lap by lap.
const puff_by_lap: [Puff; 3] = [5, 4, 4]

// This is too little to hold on for the whole of the home straight.
const home_straight_puff = 2

pub data Ride { puff: Puff, stretches: List<Stretch> }

pub fn Ride.is_home_straight(self) -> Bool {
  @stretches.all(stretch => park.is_on_home_straight(stretch.place))
}

// Holding on costs at least one puff a stretch, so on such a ride he has to let go by a window.
pub spec fn gives_him_away(ride: Ride) -> Bool {
  ride.puff < ride.stretches.size
    and every stretch in ride.stretches { park.is_on_home_straight(stretch.place) }
}

pub spec fn are_in_order(laps: [Lap], children: Int) -> Bool {
  every index, lap in laps { lap.number == index + 1 and lap.rides.size == children }
}

// There's one ride for each pupil, in the same order.
pub data Lap { number: Int, rides: List<Ride> }

pub data Plan { pupils: List<Pupil>, laps: List<Lap>, home_straight: Ride }

fn roll(edit rng: random.Rng) -> Roll { rng.below(12) }

fn plan_ride(
  edit rng: random.Rng,
  edit tell_rng: random.Rng,
  lap: Int,
  puff: Puff,
  route: [Place],
) -> Ride {
  claim result.puff == puff and result.stretches.size == route.size
  claim every index, stretch in result.stretches {
    stretch.place == route[index] and stretch.lap == lap
  }

  var stretches = List<Stretch>()
  for place in route {
    bump = roll(edit rng)
    hunch = roll(edit rng)
    daydream = roll(edit rng)
    mischief = roll(edit rng)
    flail = roll(edit tell_rng)
    stretches.push(Stretch { lap, place, bump, flail, whims: Whims { hunch, daydream, mischief } })
  }

  Ride { puff, stretches }
}

pub fn Plan.new(seed: u64) -> Plan {
  claim result.pupils.size == 3 and every each in result.pupils { each.mind.stage == :learning }
  claim pupil.are_eldest_first(result.pupils)
  claim every j in 0..result.pupils.size {
    every i in 0..j { result.pupils[i].mind.habit != result.pupils[j].mind.habit }
  }

  claim every j in 0..result.pupils.size {
    every i in 0..j { result.pupils[i].tell != result.pupils[j].tell }
  }

  claim result.laps.size > 0 and are_in_order(result.laps, result.pupils.size)
  claim gives_him_away(result.home_straight)

  // The tells have dice of their own. Throwing the others for them would change every seed's game.
  var rng = random.new(seed), tell_rng = random.stream(seed, 1)
  var pupils = List<Pupil>(), laps = List<Lap>()
  dealt_tells = tell_rng.sample(Tell.all, 3)
  for index, habit in rng.sample(Habit.all, 3) {
    pupils.push(Pupil.new(Child.all[index], habit, dealt_tells[index]))
  }

  for index, puff in puff_by_lap {
    number = index + 1
    routes = park.deal_routes(edit rng)
    rides = routes.map(route => plan_ride(edit rng, edit tell_rng, number, puff, route))
    laps.push(Lap { number, rides })
  }

  home_straight =
    plan_ride(edit rng, edit tell_rng, laps.size + 1, home_straight_puff, park.home_straight)
  Plan { pupils, laps, home_straight }
}

test "each child has a different habit, and a ride on every lap" (seed: u64) {
  plan = Plan.new(seed)
  expect Set.of(plan.pupils.map(each => each.mind.habit)).size == 3
  expect plan.laps.map(lap => lap.rides.size) == [3, 3, 3]
}

test "any child can have any habit, so they have to be learned each time" {
  var seen = Set<(Child, Habit)>()
  for seed in 0..30 {
    for each in Plan.new(u64(seed)).pupils { seen.add((each.child, each.mind.habit)) }
  }

  expect seen.size == 9
}

test "any child can have any tell, whatever the habit" {
  var seen = Set<(Child, Habit, Tell)>()
  for seed in 0..100 {
    for each in Plan.new(u64(seed)).pupils { seen.add((each.child, each.mind.habit, each.tell)) }
  }

  expect seen.size == 27
}

// These are the last dice to be thrown, so one more throw anywhere would change them.
test "a seed keeps the habits, routes and dice that it had before there were tells" {
  plan = Plan.new(12)
  expect plan.pupils.map(each => each.mind.habit) == [:checks_shadow, :goes_quiet, :listens]
  expect plan.laps[2].rides[2].stretches.map(stretch => stretch.place)
    == [:weir, :playground, :yew_hedge, :keepers_shed, :rose_garden]

  last = plan.home_straight.stretches[2]
  expect last.bump == 3 and last.whims == Whims { hunch: 7, daydream: 10, mischief: 7 }
}
