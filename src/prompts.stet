// Asks the player for moves, and asks again until a move is allowed.
must only panic explicitly

import ./chosen
import ./command { Command }
import ./display
import ./father { Answer, Father, Grip }
import ./flask
import ./narrator
import ./park { Place }
import ./pupil { Pupil }

pub port Player {
  tell(paragraph: Str)
  reply() within forever -> line(Text) | gone
}

// The player has quit, or the input has ended.
pub type StoppedEarly {}

pub fn tell_all(paragraphs: [Text]) {
  for paragraph in paragraphs { Player.tell(paragraph) }
}

// Asks until the player types a move. The end of the input counts as quitting.
fn ask(prompt: Str, is_wobbling: Bool) -> Command {
  claim if succeeds and result.has_call() { is_wobbling }

  loop {
    Player.tell(prompt)
    :line(line) = Player.reply() else fail StoppedEarly {}
    match command.parse(line) {
      none => Player.tell(display.not_understood)
      some(:help) => tell_all(display.rules)
      some(:quit) => fail StoppedEarly {}
      some(move) if move.has_call() and not is_wobbling => Player.tell(display.nothing_to_call)
      some(move) => return move
    }
  }
}

pub fn ask_grip(
  edit dad: Father,
  rider: Pupil,
  place: Place,
  is_wobbling: Bool,
) -> (Grip, Answer?) {
  claim if succeeds { result.0 == :let_go or dad.can_hold(is_wobbling) }
  claim if succeeds and result.1 == :call { is_wobbling }

  // He drinks only when he asks to, and nothing else that he types here changes him.
  claim before Father.drink(_) { last ask returned :tea }
  claim flask.accounts_for_tea(old dad, dad)
  claim if Father.drink never called {
    dad == old dad
  } else {
    dad.puff == min((old dad).puff + 2, 5) and dad.grip == (old dad).grip
  }

  // He gets no extra puff among the windows while the child has yet to find out.
  claim if chosen.is_about_to_find_out(rider, place) { dad == old dad }

  // The status line that's on show is up to date.
  claim if dad == old dad {
    display.status never called
  } else {
    last display.status(_, shown) returned _ and shown == dad
  }

  // With tea left and puff to gain, asking is enough, unless it would get him past the windows.
  claim (Father.drink called)
    == (ask returned :tea
      and (old dad).has_tea
      and (old dad).puff < 5
      and not chosen.is_about_to_find_out(rider, place))

  loop {
    // Only the swig changes him, so until then he has the puff that he came with.
    invariant if dad.has_tea { dad == old dad and Father.drink never called }

    refusal = flask.refusal(dad, rider, place)
    prompt = display.grip_prompt(dad, is_wobbling, can_drink: refusal is none)
    match ask(prompt, is_wobbling) {
      :grip(:hold, _) if not dad.can_hold(is_wobbling) => Player.tell(display.too_little_puff)
      :grip(grip, answer) => return (grip, answer)
      :tea if refusal is some(reason) => Player.tell(display.tea_refusal(reason, rider))
      :tea => {
        dad.drink()
        tell_all([narrator.swig, display.status(rider, dad)])
      }
      else => Player.tell(display.grip_comes_first)
    }
  }
}

pub fn ask_answer(is_wobbling: Bool) -> Answer {
  claim if succeeds and result == :call { is_wobbling }

  loop {
    if ask(display.answer_prompt(is_wobbling), is_wobbling) is :answer(answer) { return answer }
    Player.tell(display.answer_comes_next)
  }
}
