// The ways in which a stretch can end.
import ./father { Answer, Grip }
import ./mind { Manner }

// `shows_hands` says whether the child sees for certain where they are, by a look or a fall.
pub table Outcome | shows_hands: Bool {
  rode_on         | false
  called_out      | false  // He called a fake, and the child stopped.
  outraged        | false  // He called a real wobble, but saved it.
  wounded         | true   // The child doubted him, and found his hand on the seat.
  teased          | true   // He said no, but was holding on.
  caught          | true   // He said that he was holding on, but wasn't.
  owned_up        | true   // He said no, and it was true.
  toppled         | true   // He left a real wobble to itself.
}

// The first row that matches wins. A faker who's in on it only laughs at a call, and rides on.
pub table decide(
  manner: Manner,
  grip: Grip,
  answer: Answer,
  looks_back: Bool,
  is_in_on_it: Bool,
) -> Outcome {
  :real_wobble | :let_go | _     | _     | _     => :toppled
  :real_wobble | :hold   | :call | _     | _     => :outraged
  :fake_wobble | _       | :call | _     | false => :called_out
  _            | _       | _     | false | _     => :rode_on
  _            | :hold   | :no   | true  | _     => :teased
  _            | :hold   | _     | true  | _     => :wounded
  _            | :let_go | :no   | true  | _     => :owned_up
  _            | :let_go | _     | true  | _     => :caught
}
