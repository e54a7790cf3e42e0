// Runs the afternoon, a line at a time.
import ./command { Command }
import ./display
import ./father { Answer, Father, Grip }
import ./plan { Plan, Ride }
import ./pupil { Pupil, Stretch }

pub port Player {
  tell(paragraph: Str)
  reply() within forever -> line(Text) | gone
}

type StoppedEarly {}

// Asks until the player types a move. The end of the input counts as quitting.
fn ask(prompt: Str) -> Command {
  loop {
    Player.tell(prompt)
    :line(line) = Player.reply() else fail StoppedEarly {}
    match command.parse(line) {
      none => Player.tell("You're too out of breath for that. Type help for the rules.")
      some(:help) => for paragraph in display.rules { Player.tell(paragraph) }
      some(:quit) => fail StoppedEarly {}
      some(move) => return move
    }
  }
}

fn ask_grip(dad: Father, must_sprint: Bool) -> (Grip, Answer?) {
  loop {
    match ask(display.grip_prompt(dad, must_sprint)) {
      :grip(:hold, _) if not dad.can_hold(must_sprint) => Player.tell("Your legs decline.")
      :grip(grip, answer) => return (grip, answer)
      else => Player.tell("Nobody has asked you yet. Hands first.")
    }
  }
}

fn ask_answer() -> Answer {
  loop {
    if ask(display.answer_prompt) is :answer(answer) { return answer }
    Player.tell("Your hands have made their choice. Now it needs an answer.")
  }
}

fn tell_changes(before: Pupil, after: Pupil) {
  if display.changes(before, after) is some(line) { Player.tell(line) }
}

fn play_stretch(edit rider: Pupil, edit dad: Father, stretch: Stretch, next: Stretch?) {
  Player.tell("{rider.child.title} is {rider.manner(stretch).name}.")
  Player.tell(display.status(rider, dad))
  Player.tell(display.preview(next))
  (grip, early_answer) = ask_grip(dad, false)
  Player.tell("{rider.child.title}: \"Have you still got me?\"")
  answer = early_answer else ask_answer()

  // The child hears the wind that the status line showed, before this stretch has changed it.
  before = copy rider
  turn = rider.ride(stretch, dad.wind(), grip, answer)
  dad.run(grip, false)
  Player.tell(turn.outcome.name)
  tell_changes(before, rider)
}

fn play_ride(edit rider: Pupil, ride: Ride) {
  var dad = Father.new(ride.puff)
  rested = copy rider
  rider.start_ride()
  tell_changes(rested, rider)

  for index, stretch in ride.stretches {
    Player.tell("")
    Player.tell(display.heading(stretch, index + 1, ride.stretches.size))
    play_stretch(edit rider, edit dad, stretch, ride.stretches.get(index + 1))
    if rider.mind.is_sulking() { return }
  }

  before = copy rider
  Player.tell(rider.finish_ride(dad).name)
  tell_changes(before, rider)
}

fn play_laps(edit pupils: List<Pupil>, laps: [plan.Lap]) {
  for lap in laps {
    for index, ride in lap.rides {
      Player.tell("")
      Player.tell("=== Lap {lap.number} of {laps.size}: {pupils[index].child.title} ===")
      play_ride(edit pupils[index], ride)
    }
  }
}

// Plays one whole game, and returns the children as it leaves them.
pub fn play(seed: u64) -> List<Pupil> {
  Plan { pupils: beginners, laps } = take Plan.new(seed)
  var pupils = beginners

  Player.tell("ARE YOU STILL HOLDING ON")
  Player.tell("")
  for paragraph in display.rules { Player.tell(paragraph) }

  play_laps(edit pupils, laps) catch _ {}

  Player.tell("")
  for each in pupils { Player.tell(display.score(each)) }
  Player.tell("To have this afternoon over again, use --seed {seed}.")
  pupils
}
