// Stand-ins for the person at the keyboard. They're given only the printed text.
import random
import ./game
import ./mind { Habit }
import ./prompts { Player }
import ./pupil { Pupil }

pub data Played { pupils: List<Pupil>, printed: List<Text> }

pub fn Played.habit_of(self, name: Str) -> Habit {
  @pupils.first_where(rider => rider.child.title == name)?.mind.habit else panic("no such child")
}

pub table Move   | line: Str {
  hold_yes       | "h y"
  hold_promise   | "h p"
  hold_no        | "h n"
  hold_call      | "h c"
  let_go_yes     | "l y"
  let_go_promise | "l p"
  let_go_no      | "l n"
  let_go_call    | "l c"
}

// Goes round a list of moves, and lets go whenever it has to. With no wobble to call, it says yes.
// From the stretch `tea_from` on, it reaches for the flask before every move.
type Repeater {
  moves: List<Move>,
  quit_after: Int?,
  tea_from: Int?,
  has_reached: Bool = false,
  count: Size = 0,
  printed: List<Text> = [],
}

Repeater is Player {
  fn tell(edit self, paragraph: Str) { @printed.push(paragraph) }

  fn reply(edit self) -> Player.reply {
    if @count == @quit_after { return :gone }
    if @tea_from is some(first) and @count >= first and not @has_reached {
      @has_reached = true
      return :line("t")
    }

    @has_reached = false
    move = @moves[@count % @moves.size]
    @count += 1
    is_spent = @printed[@printed.size - 1].starts_with("Holding on would take")
    latest = @printed.last_where(line => line.starts_with("--- ") or line.starts_with("WOBBLE!"))
    line: Text = if latest?.starts_with("WOBBLE!") == true {
      move.line
    } else {
      move.line.replace("c", "y")
    }

    :line(if is_spent { line.replace("h", "l") } else { line })
  }
}

pub type Moves = List<Move> where it.size > 0
pub type StretchIndex = Int where 0 <= it < 48

// A move for each stretch of a game. It's mostly plain yeses, so that few rides end in a sulk.
pub fn mixed_moves(seed: u64) -> Moves {
  var rng = random.stream(seed, 2)
  bag: List<Move> = [:hold_yes, :let_go_yes, :hold_yes, :let_go_yes] + Move.all[..]
  List.filled_by(48, _ => bag[rng.below(bag.size)])
}

// Plays a game with a Repeater, which changes any move that would be refused.
pub fn play_moves(
  seed: u64,
  moves: Moves,
  quit_after: Int? = none,
  tea_from: Int? = none,
) -> Played {
  var player = Repeater { moves, quit_after, tea_from }, pupils = List<Pupil>()
  with Player = edit player { pupils = game.play(seed) }
  Played { pupils, printed: player.printed }
}

type Typist { lines: List<Text>, count: Size = 0, printed: List<Text> = [] }

Typist is Player {
  fn tell(edit self, paragraph: Str) { @printed.push(paragraph) }

  fn reply(edit self) -> Player.reply {
    @count += 1
    :line(@lines.get(@count - 1) else "quit")
  }
}

// Types lines such as "h, call" exactly as they're given, even if they're refused, and then quits.
pub fn type_lines(seed: u64, typed: Str) -> Played {
  var player = Typist { lines: typed.split_text(", ").map(line => "{line}") }
  var pupils = List<Pupil>()
  with Player = edit player { pupils = game.play(seed) }
  Played { pupils, printed: player.printed }
}

// The same line several times over, as `type_lines` takes it.
pub fn repeated(line: Str, times: Int) -> Text { List.filled(times, "{line}").join(", ") }
