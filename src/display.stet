// The plain facts that the game prints: its rules, the state of play, the prompts and the score.
import ./father { Father }
import ./flask { Refusal }
import ./mind
import ./park { Place }
import ./pupil { Pupil, Stretch }

pub const title = "ARE YOU STILL HOLDING ON"

pub const rules: List<Text> = [
  "On each stretch of path you secretly hold on or let go, and then answer the question from the "
    + "front with yes, promise or no.",
  "",
  "YARDS ridden alone go on the pile. Grab the seat again before your child looks back, and the "
    + "pile is banked. Bank as many as you can.",
  "PUFF: holding on costs 1, or 2 if you have to catch up first. Letting go gets 1 back. If a ride "
    + "ends with yards on the pile, you need 3 left to lunge for the seat. If a ride goes on after "
    + "you're caught, own up or let a child fall, you're put back on the seat for free.",
  "TEA: your flask has one swig in it, for the whole afternoon. When you're asked about your "
    + "hands, type t on a line by itself to get 2 puff back, up to 5. Nobody notices the flask, "
    + "but it can change how you sound. On the home straight you may have to let go first.",
  "TRUST: caught with empty hands, you lose the pile and 2 trust. Doubted while honest, you get to "
    + "act wounded and gain 2, and nobody checks again on the very next stretch. The less they "
    + "trust you, and the longer they go with no sign of you, the likelier they are to look.",
  "A PROMISE can talk a trusting child out of a doubt, once a ride, but not out of evidence. Get "
    + "caught breaking one and it costs double. NO makes them look: owning up loses the pile, but "
    + "earns 1 trust.",
  "WOBBLES cost 1 more puff to hold. Leave a real one to itself, and it ends in a hedge. "
    + "Children are quick learners, and not only of cycling: keep an eye on their feet. Fakers "
    + "improve, but each has a tell.",
  "CALLING: in a wobble you can also answer c, to call it a fake. A faker stops, too embarrassed "
    + "to look or to check on the next stretch, and you take the seat and bank the pile, unless the "
    + "child is past caring. Call a real one and you lose 2 trust, or if your hands are empty, the "
    + "pile and all your trust.",
  "HABITS: one child checks your shadow, one listens for wheezing, and one goes quiet just before "
    + "turning. Watch them to find out who is who.",
  "",
  "Type h or l, and then y, p, n or c, or both at once, as in \"l y\". Type help to see this "
    + "again, or quit to go straight for ice cream.",
]

pub fn answer_prompt(is_wobbling: Bool) -> Str {
  if is_wobbling { "(y)es, (p)romise, (n)o or (c)all it?" } else { "(y)es, (p)romise or (n)o?" }
}

fn conditions(place: Place) -> Text {
  surroundings = "{place.light.name.replace("_", " ")}, {place.sound.name}"
  if park.hazard(place) is some(hazard) { return "{surroundings}, {hazard}" }
  if park.is_on_home_straight(place) { "{surroundings}, windows" } else { surroundings }
}

pub fn lap_heading(rider: Pupil, number: Int, count: Int) -> Text {
  "=== Lap {number} of {count}: {rider.child.title} ==="
}

pub fn home_straight_heading(rider: Pupil) -> Text {
  "=== The home straight: {rider.child.title} ==="
}

pub fn stretch_heading(stretch: Stretch, number: Int, count: Int) -> Text {
  place = stretch.place
  "--- {number} of {count}: {place.title} ({place.yards} yards, {conditions(place)})"
}

pub fn preview(stretch: Stretch, next: Stretch?) -> Text {
  place = next?.place else {
    if park.is_on_home_straight(stretch.place) { return "Next: the ice cream van" }
    return "Next: the bench (it takes 3 puff there to save a pile)"
  }

  "Next: {place.title} ({conditions(place)})"
}

pub fn status(rider: Pupil, dad: Father) -> Text {
  gauge = "#".repeat(dad.puff) + ".".repeat(father.max_puff - dad.puff)
  "Puff {dad.puff} [{gauge}] {dad.wind().name} | Pile {rider.stake.pile} | "
    + "Banked {rider.stake.banked} | Trust {rider.mind.trust}/{mind.max_trust}"
}

pub fn grip_prompt(dad: Father, is_wobbling: Bool, can_drink: Bool) -> Text {
  cost = dad.cost_to_hold(is_wobbling)
  if not dad.can_hold(is_wobbling) {
    choices = if can_drink { "(t)ea, or (l)et go?" } else { "(l)et go?" }
    return "Holding on would take {cost} puff. {choices}"
  }

  match dad.grip {
    :hold => "(h)old on for {cost} puff, or (l)et go?"
    :let_go => "Grab (h)old for {cost} puff, or (l)et go a bit longer?"
  }
}

// The replies to a line that isn't taken. The same prompt follows each.
pub const not_understood = "You're too out of breath for that. Type help for the rules."
pub const nothing_to_call = "Nobody's wobbling."
pub const too_little_puff = "Your legs decline."
pub const grip_comes_first = "Nobody has asked you yet. Hands first."
pub const answer_comes_next = "Your hands have made their choice. Now it needs an answer."

pub fn tea_refusal(reason: Refusal, rider: Pupil) -> Text {
  match reason {
    :empty => "The flask is empty."
    :not_needed => "You don't need it yet."
    :too_soon =>
      "Not until you've let go once. {rider.child.title} still has something to find out."
  }
}

// Says what has changed for one child, or returns none if nothing has.
pub fn changes(before: Pupil, after: Pupil) -> Text? {
  var parts = List<Text>()
  banked = after.stake.banked - before.stake.banked
  lost = after.stake.lost - before.stake.lost
  if banked > 0 { parts.push("{banked} yards banked") }
  if lost > 0 { parts.push("{lost} yards lost") }
  if after.stake.pile > before.stake.pile { parts.push("{after.stake.pile} yards on the pile") }
  if after.mind.trust > before.mind.trust { parts.push("trust up to {after.mind.trust}") }
  if after.mind.trust < before.mind.trust { parts.push("trust down to {after.mind.trust}") }

  if parts.is_empty() { none } else { "[{parts.join(", ")}]" }
}

fn score(rider: Pupil) -> Text {
  "{rider.child.title}: {rider.stake.banked} yards banked, {rider.stake.lost} lost, "
    + "trust {rider.mind.trust}/{mind.max_trust}"
}

fn calls(pupils: [Pupil]) -> Text {
  turns = pupils.flat_map(rider => rider.diary)
  fakes = turns.count(turn => turn.manner == :fake_wobble)
  "Fakes called: {turns.count(turn => turn.is_right_call())} of {fakes}. "
    + "Wrong calls: {turns.count(turn => turn.is_wrong_call())}."
}

table rank(banked: Int) -> Str {
  0..=149   => "Human Stabilizer"
  150..=299 => "Well-Meaning Wheezer"
  300..=449 => "Promising Fibber"
  450..=599 => "Seasoned Fraud"
  else      => "Invisible Hand"
}

fn verdict(pupils: [Pupil]) -> Text {
  banked = pupils.sum(rider => rider.stake.banked)
  "That's {banked} yards in all. The family awards you the title of {rank(banked)}."
}

pub fn scoreboard(pupils: [Pupil]) -> List<Text> {
  heading: List<Text> = ["", "=== The score ==="]
  heading + pupils.map(rider => score(rider)) + [calls(pupils), verdict(pupils)]
}

pub fn how_to_replay(seed: u64) -> Text { "To have this afternoon over again, use --seed {seed}." }
