// What the player can type.
import ./father { Answer, Grip }

// A grip may have the answer after it, as in "l y", to play a stretch in one line.
pub type Command = grip(Grip, Answer?) | answer(Answer) | tea | help | quit

pub fn Command.has_call(self) -> Bool { self is :answer(:call) | :grip(_, some(:call)) }

table parse_grip(words: Str) -> Grip? {
  "h" or "hold" or "hold on" or "grab" or "grab hold" => :hold
  "l" or "let go" or "letgo" or "let" or "let go a bit longer" => :let_go
  else => none
}

table parse_answer(words: Str) -> Answer? {
  "y" or "yes"               => :yes
  "p" or "promise"           => :promise
  "n" or "no"                => :no
  "c" or "call" or "call it" => :call
  else                       => none
}

pub fn parse(line: Str) -> Command? {
  words = line.lower_ascii().words().list().join(" ")
  if words is "t" | "tea" { return :tea }
  if words is "?" | "help" { return :help }
  if words is "q" | "quit" { return :quit }
  if parse_answer(words) is some(answer) { return :answer(answer) }
  if parse_grip(words) is some(grip) { return :grip(grip, none) }

  // A grip and an answer may each have several words, so any space could be the one between them.
  for at, byte in words.bytes {
    if byte == ' ' and parse_grip(words[..at]) is some(grip) {
      if parse_answer(words[at + 1..]) is some(answer) { return :grip(grip, answer) }
    }
  }

  none
}

expect parse("h") == :grip(:hold, none)
expect parse("  Let   GO\t") == :grip(:let_go, none)
expect parse("l y") == :grip(:let_go, :yes)
expect parse("hold on promise") == :grip(:hold, :promise)
expect parse("No") == :answer(:no)
expect parse("l c") == :grip(:let_go, :call)
expect parse("Call") == :answer(:call)
expect ["t", "tea", " Tea "].all(line => parse(line) == :tea)
expect ["t y", "t h", "h t", "tea l y"].all(line => parse(line) is none)
expect parse("?") == :help
expect parse("quit") == :quit
expect ["", "hl", "y h", "h l", "h y y", "é"].all(line => parse(line) is none)
