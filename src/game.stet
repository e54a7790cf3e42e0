// Runs the afternoon, a line at a time.
must only panic explicitly

import ./chosen { count_chosen, count_in_on_it, has_been_chosen, have_same_chosen, keeps_stage }
import ./display
import ./father { Father }
import ./flask
import ./ice_cream
import ./narrator { Narrator }
import ./park
import ./patter
import ./plan { Lap, Plan, Ride }
import ./prompts { Player, StoppedEarly, tell_all }
import ./pupil { Pupil, Stretch, Turn }

fn tell_changes(before: Pupil, after: Pupil) {
  if display.changes(before, after) is some(line) { Player.tell(line) }
}

fn play_stretch(
  edit voice: Narrator,
  edit rider: Pupil,
  edit dad: Father,
  stretch: Stretch,
  next: Stretch?,
) -> Turn {
  // A child who has seen his empty hands doesn't ride on until he has hold of the seat.
  proved require if pupil.has_just_seen_empty_hands(rider.diary) { dad.grip == :hold }

  // A wrong call always costs trust, because nobody meets a hazard with none left to lose.
  proved require rider.mind.trust > 0 or park.hazard(stretch.place) is none
  claim if succeeds and result.is_wrong_call() { rider.mind.trust < (old rider).mind.trust }

  // The clues are worked out before he chooses, and the question owes nothing to his choice.
  claim before prompts.ask_grip(_, _, _, _) { Narrator.scene called }
  claim before Narrator.scene(_, shown, shown_on) { shown == old rider and shown_on == stretch }
  claim before narrator.question(asker, is_wobbling) {
    asker == old rider and is_wobbling == (old rider).is_wobbling(stretch)
  }

  // The child meets the grip that he chose, and the wind in the status line that he chose by. A
  // swig changes nothing else about the child or the stretch.
  claim before Pupil.ride(child, ridden, wind, grip, _) {
    child == old rider
      and ridden == stretch
      and last display.status(_, shown) returned _
      and wind == shown.wind()
      and shown.puff
        == if Father.drink called { min((old dad).puff + 2, 5) } else { (old dad).puff }
      and last prompts.ask_grip returned (typed, _)
      and typed == grip
  }

  claim keeps_stage(old rider, rider) and rider.tell == (old rider).tell
  claim flask.accounts_for_tea(old dad, dad)
  claim if succeeds and chosen.is_about_to_find_out(rider, stretch.place) {
    dad.puff < (old dad).puff
  }

  tell_all(voice.scene(rider, stretch))
  Player.tell(display.status(rider, dad))
  Player.tell(display.preview(stretch, next))
  is_wobbling = rider.is_wobbling(stretch)
  (grip, early_answer) = prompts.ask_grip(edit dad, rider, stretch.place, is_wobbling)
  Player.tell(narrator.hands(dad, grip))
  Player.tell(narrator.question(rider, is_wobbling))
  answer = early_answer else prompts.ask_answer(is_wobbling)
  Player.tell(voice.answer(answer))

  // The child hears the wind that the status line last showed, before this stretch has changed it.
  before = copy rider
  turn = rider.ride(stretch, dad.wind(), grip, answer)
  dad.run(grip, is_wobbling)
  Player.tell(voice.outcome(rider, turn))
  if turn.outcome == :called_out and grip == :let_go {
    Player.tell(narrator.stroll)
    dad.take_hold()
  }

  tell_changes(before, rider)
  turn
}

// He starts a stretch behind just when he let go on the one before, and got away with it.
spec fn starts_in_right_place(dad: Father) -> Bool {
  (dad.grip == :let_go)
    == (last Pupil.ride returned turn and turn.grip == :let_go and turn.outcome == :rode_on)
}

// Between two stretches, even if he's put back, nothing happens to his puff, or to the child's
// yards or memory.
spec fn carry_on_as_they_were(rider: Pupil, dad: Father) -> Bool {
  Pupil.ride never called
    or (last Pupil.ride(ridden) returned _
      and rider == ridden
      and last Father.run(ran) returned _
      and dad.puff == ran.puff)
}

// Plays the stretches of a ride, up to any sulk.
fn play_stretches(edit voice: Narrator, edit rider: Pupil, edit dad: Father, ride: Ride) {
  claim keeps_stage(old rider, rider) and rider.tell == (old rider).tell
  claim flask.accounts_for_tea(old dad, dad)
  claim if succeeds and plan.gives_him_away(ride) { rider.mind.stage != :chosen }

  claim before play_stretch(_, _, follower, _, _) { starts_in_right_place(follower) }
  claim before play_stretch(_, child, follower, _, _) { carry_on_as_they_were(child, follower) }

  dad.start_ride(ride.puff)
  if rider.mind.needs_biscuit() { Player.tell(narrator.biscuit(rider)) }
  rested = copy rider
  rider.start_ride()
  tell_changes(rested, rider)

  for index, stretch in ride.stretches {
    invariant if rider.mind.stage == :chosen and plan.gives_him_away(ride) {
      dad.puff <= ride.puff - index
    }

    invariant if index < ride.stretches.size and pupil.has_just_seen_empty_hands(rider.diary) {
      dad.grip == :hold
    }

    invariant index == ride.stretches.size or starts_in_right_place(dad)
    invariant carry_on_as_they_were(rider, dad)

    tell_all(["", display.stretch_heading(stretch, index + 1, ride.stretches.size)])
    next = ride.stretches.get(index + 1)
    turn = play_stretch(edit voice, edit rider, edit dad, stretch, next)

    // Nobody sulks with an ice cream van in sight.
    if rider.mind.is_sulking() and not ride.is_home_straight() { break }

    if next is not none and turn.outcome is :caught | :owned_up | :toppled {
      Player.tell(narrator.demand_hold(rider))
      dad.take_hold()
    }
  }
}

fn play_ride(edit voice: Narrator, edit rider: Pupil, edit dad: Father, lap: Int, ride: Ride) {
  claim keeps_stage(old rider, rider) and rider.tell == (old rider).tell
  claim flask.accounts_for_tea(old dad, dad)

  play_stretches(edit voice, edit rider, edit dad, ride)
  if rider.mind.is_sulking() { return Player.tell(narrator.sulk(rider)) }

  before = copy rider
  ending = rider.finish_ride(lap, dad)
  tell_all(["", narrator.finish(rider, ending)])
  tell_changes(before, rider)
}

// The chosen child rides to the van. There's no bench at the end, and so no lunge.
fn play_home_straight(
  edit voice: Narrator,
  edit pupils: List<Pupil>,
  edit dad: Father,
  ride: Ride,
) {
  proved require count_chosen(pupils) == 1 and plan.gives_him_away(ride)

  claim flask.accounts_for_tea(old dad, dad)
  claim count_chosen(pupils) == 1 and have_same_chosen(old pupils, pupils)
  claim if succeeds { count_in_on_it(pupils) == 1 }

  edit rider = pupils.first_where(each => each.mind.stage != :learning) else never
  tell_all(["", display.home_straight_heading(rider), narrator.home_straight_opening(rider)])
  play_stretches(edit voice, edit rider, edit dad, ride)
  tell_all(["", narrator.home_straight_ending(rider)])
}

fn play_lap(
  edit voice: Narrator,
  edit pupils: List<Pupil>,
  edit dad: Father,
  lap: Lap,
  lap_count: Int,
) {
  proved require count_chosen(pupils) == 0 and lap.rides.size == pupils.size
  proved require pupil.are_eldest_first(pupils)

  claim flask.accounts_for_tea(old dad, dad) and pupil.are_eldest_first(pupils)
  claim count_chosen(pupils) == if lap.number == lap_count { 1 } else { 0 }

  // Who is chosen goes by confidence as the last lap begins, then by age, and by nothing else.
  claim every index, each in old pupils {
    has_been_chosen(pupils[index])
      == (lap.number == lap_count and chosen.should_be_chosen(each, old pupils))
  }

  if lap.number == lap_count { pupils[chosen.boldest(pupils)].become_chosen() }

  for index, ride in lap.rides {
    invariant count_chosen(pupils) == if lap.number == lap_count { 1 } else { 0 }

    edit rider = pupils[index]
    tell_all(["", display.lap_heading(rider, lap.number, lap_count)])
    Player.tell(narrator.ride_opening(rider, lap.number))
    play_ride(edit voice, edit rider, edit dad, lap.number, ride)
  }
}

fn play_laps(edit voice: Narrator, edit pupils: List<Pupil>, edit dad: Father, laps: [Lap]) {
  proved require count_chosen(pupils) == 0 and pupil.are_eldest_first(pupils)
  proved require laps.size > 0 and plan.are_in_order(laps, pupils.size)

  claim flask.accounts_for_tea(old dad, dad)
  claim count_chosen(pupils) <= 1
  claim if succeeds { count_chosen(pupils) == 1 }
  claim if succeeds { last play_lap(_, riders) returned _ and riders == pupils }

  for done, lap in laps {
    // Nobody is chosen before the last lap.
    invariant count_chosen(pupils) == if done == laps.size { 1 } else { 0 }
    invariant done == 0 or (last play_lap(_, riders) returned _ and riders == pupils)

    play_lap(edit voice, edit pupils, edit dad, lap, laps.size)
  }
}

// Plays one whole game, and returns the children as it leaves them.
pub fn play(seed: u64) -> List<Pupil> {
  // Unless he quits, exactly one child ends up in on it. It's never more than one.
  claim prompts.ask failed _ or count_in_on_it(result) == 1
  claim count_in_on_it(result) <= 1
  claim never uses Pupil.ride except [play_stretch]

  // It's the child who was chosen for the last lap.
  claim prompts.ask failed _
    or (last play_lap(_, riders) returned _ and have_same_chosen(riders, result))
  claim never uses Pupil.become_chosen except [play_lap]

  // There's one swig for the whole afternoon, whether or not he quits.
  claim if succeeds { Father.drink.calls.size <= 1 }
  claim never uses Father.drink except [prompts.ask_grip]

  Plan { pupils: beginners, laps, home_straight } = take Plan.new(seed)
  var pupils = beginners, dad = Father.new(father.max_puff), voice = Narrator.new(seed)

  tell_all([display.title, "", patter.opening, ""])
  tell_all(display.rules)
  {
    play_laps(edit voice, edit pupils, edit dad, laps)
    play_home_straight(edit voice, edit pupils, edit dad, home_straight)
  } catch StoppedEarly(_) {
    tell_all(["", narrator.early_stop])
  }

  tell_all(ice_cream.chat(pupils))
  tell_all(display.scoreboard(pupils))
  tell_all(["", display.how_to_replay(seed)])
  pupils
}
