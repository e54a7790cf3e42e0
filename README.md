# Are You Still Holding On

A bluffing game for the terminal. You're a father with very little puff, teaching three children to
ride a bicycle. On each stretch of the park you secretly hold on or let go, and then answer the
question from the front. They have ways of checking, and before long they learn to fib back.

    stet build             # writes tmp/main
    tmp/main               # a new afternoon
    tmp/main --seed 12     # the same afternoon every time

Type `h` to hold on or `l` to let go, and then `y` (yes), `p` (promise) or `n` (no). `l y` plays a
stretch in one line. `help` prints the rules, and `quit` or the end of the input skips to the ice
cream. A game is three laps for each child and a home straight: at most 48 stretches.

    --- 1 of 5: the football pitch (30 yards, sun behind, noisy, a stray ball)
    The under-nines are losing, and their parents have advice.
    Mabel's helmet tips toward the sunlit ground.
    Mabel: "Otto had a longer go than me. I counted."
    Puff 5 [#####] fresh | Pile 0 | Banked 0 | Trust 6/10
    Next: the yew hedge (shade, hushed)
    (h)old on for 1 puff, or (l)et go?

The habits are dealt afresh in each game. NOTES.md has the fine print, which is full of spoilers.

## What's proved
These hold for any one stretch, whatever has gone before. The claims are in src/pupil.stet,
src/stake.stet and src/ice_cream.stet.
- **The children don't cheat.** Where a child has no way to see or hear the difference, holding on
  and letting go lead to the same belief and the same decision to look. If the child doesn't look,
  they leave the same memory too. A child who is sure that you've let go is never wrong.
- **No yard goes missing.** Each one ridden alone is in the pile, banked or lost. Holding on banks
  the whole pile, letting go banks nothing, and a look at empty hands loses the pile.
- **Trust is fair.** A fib that's found out lowers it and a wrong doubt raises it, as far as the
  scale goes. The truth never lowers it, and a stretch with no look or fall leaves it alone.
- **The habits are dependable.** Short of a real wobble, the shadow checker and the listener always
  notice a clue that gives you away. The child who goes quiet never turns in mid-ride without going
  quiet first, unless you say no, and on a lap a plain yes never stops that turn.
- Only a child who has gained confidence fakes a wobble, and a fake never ends in a fall.
- A child gets in on the secret only by really knowing, and after that always keeps pedaling.
- For the closing chat, a stretch is filed under "I knew" just when the child knew and didn't let
  on, and as ridden alone just when it was.

## What's only tested
- That the game's loop hands your moves to those rules, and prints the right clues and results.
- That every habit can be learned: a player that reads only the printed text names all three within
  a lap, and banks over half as much again as each of three fixed routines.
- That exactly one child ends up knowing in every finished game.
- The words of the closing chat, which are audited against the rest of the printed game.
- The prompts, mistyped and oversized lines, and replay by seed.

That you have the puff to hold on is checked as the game runs.
