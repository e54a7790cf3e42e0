# Are You Still Holding On

A bluffing game for the terminal. You're a father with very little puff, teaching three children to
ride a bicycle. On each stretch of the park you secretly hold on or let go, and then answer the
question from the front. They have ways of checking, and before long they learn to fib back.

    stet build             # writes tmp/main
    tmp/main               # a new afternoon
    tmp/main --seed 12     # the same afternoon every time

Type `h` to hold on or `l` to let go, and then `y` (yes), `p` (promise) or `n` (no). During a wobble
you can also answer `c`, to call it a fake. `l y` plays a stretch in one line. Before you choose
your grip, `t` takes the afternoon's one swig of tea, for 2 puff. A prompt's own words, such as
`grab hold` or `call it`, do the same as their letter. `help` prints the rules, and `quit` or the
end of the input skips to the ice cream. A game is three laps for each child and a home straight: at
most 48 stretches.

    --- 1 of 5: the football pitch (30 yards, sun behind, noisy, a stray ball)
    The under-nines are losing, and their parents have advice.
    Mabel's helmet tips toward the sunlit ground.
    Mabel: "Otto had a longer go than me. I counted."
    Puff 5 [#####] fresh | Pile 0 | Banked 0 | Trust 6/10
    Next: the yew hedge (shade, hushed)
    (h)old on for 1 puff, or (l)et go?

Fakers improve, but each has a tell. The habits and the tells are dealt afresh in each game.
NOTES.md has the fine print, which is full of spoilers.

## What's proved
The proofs are about moves, and what comes of them. Turning what you type into a move, and putting
what happens into words, are only tested.

These hold for any one stretch or stop at the bench, whatever has gone before. The claims are in
src/pupil.stet, src/secrets.stet, src/calls.stet, src/stake.stet, src/narrator.stet and
src/ice_cream.stet.
- **The children don't cheat.** What a child does before you answer owes nothing to what you've done
  or banked in secret: chatting, going quiet, really wobbling, faking or the tone of the question.
  Where the child can't see or hear your grip, it makes no difference to what the child believes,
  to whether the child looks, or to how a call is taken. Unless the child does look, it makes none
  to what's remembered either.
- A child who is sure that you've let go is never wrong, and the evidence was there to see or hear.
- **No yard goes missing.** Each one ridden alone is in the pile, banked or lost. You bank the whole
  pile by holding on, by strolling up to a faker who has stopped, or by reaching the seat at the
  bench, and in no other way. A look at empty hands loses it.
- **Trust is fair.** Being caught with empty hands, by a look, a fall or at the bench, costs 2 after
  a yes and 4 after a promise. A wrong doubt raises it. Both stop at the ends of the scale. The
  truth never lowers it, and a stretch with no look, fall or wrong call leaves it alone, whatever
  the child has noticed.
- **The habits are dependable.** Except in a real wobble, the shadow checker and the listener always
  notice a clue that gives you away. The child who goes quiet never turns in mid-ride without going
  quiet first, unless you say no. On a lap, a plain yes never stops that turn.
- A child who notices such a clue, or has a doubt, looks back. The exceptions are a faker, the child
  who's in on the secret, and one who found your hand or was rightly called on the stretch before.
  A promise may settle a doubt, but never once that child has caught you breaking one.
- Only a child who has gained confidence fakes a wobble, and a fake never ends in a fall.
- **A fake shows the child's tell, and a real wobble never does.** A child's first fake is on smooth
  ground, and every later one is at a hazard.
- **A right call costs no trust and no yards,** and banks at least what a yes would. It stops the
  faker, who doesn't check on that ride's next stretch unless you say no. To the child who knows,
  it's just the same as a yes.
- A wrong call costs 2 trust, as far as the scale goes, or all of it if your hands are empty. No
  call makes a child look. Apart from trust and that one unchecked stretch, the child remembers what
  he or she would after a yes.
- A child gets in on the secret only by really knowing, and after that always keeps pedaling,
  and waits at the bench wherever you are. No other child waits.
- **The closing chat starts from the truth.** A stretch counts as "I knew" just when the child knew
  and didn't let on. It counts as ridden alone, caught, a fall or a wrong doubt just when it was.
  A grip that the child couldn't make out never changes the child's side of it.

These hold for every seed, whatever moves you make. The claims are in src/game.stet, src/plan.stet
and src/father.stet.
- **Exactly one child ends up knowing,** unless you quit or the input ends, and never more than one.
  There's always a child for the home straight.
- **That child is the one who's most confident as the last lap begins,** or the eldest of those who
  tie: Mabel, then Otto, then Winnie. Nothing else has a say, not even trust. So one child's
  confidence can change another's last lap.
- The three children are dealt three different habits, and three different tells. No ride changes a
  child's tell.
- **A wrong call always costs trust,** since no child meets a hazard with none left.
- Only a wobble can be called.
- The clues come before you choose your grip, and the question owes nothing to your choice. The
  child then meets that grip, and the breath that you had when you chose it, after any swig.
- You never hold on without the puff, and never have more than 5.
- **You get one swig at most in an afternoon,** and only by asking for it. It gives 2 puff, up to 5,
  and leaves your grip, the stretch and the child as they were. A refused one changes nothing.
- When you're asked about your hands, you can have the swig if it's still there and you have under
  5 puff. The one exception is the home straight, until its child knows.
- **A child who has turned round or fallen, and seen your empty hands, doesn't ride another stretch
  until you have hold of the seat.** Being put back changes nothing about your puff, or the child's
  yards, trust or memory.
- You have to catch up just when you let go on that ride's previous stretch, and the child rode on.

## What's only tested
Most of these tests play whole games, and read the transcript.
- That the children don't cheat in print, including how they react after you've answered, and what
  they say over ice cream. A game is played twice with one secret choice changed, and has to match
  until a child could tell.
- That every habit can be learned. Each wording of a clue is checked, and is printed before you
  choose. The child who goes quiet can usually be named by that alone. A player that reads only the
  printed text names all three within a lap, and banks over half as much again as each of three
  routines.
- That every wobble can be read. A reader who remembers each child's clumsy fake gets every wobble
  right, and practiced fakes come in just the same wordings as real wobbles.
- The printed figures for puff, yards and trust, and the final totals of yards and calls, against a
  score kept by hand. That also checks that your answer reaches the rules, what holding on costs,
  and what the other outcomes do to trust.
- The odds of a real wobble and of a fake at each level of confidence.
- That the home straight's heading names the child who was picked.
- That the line which puts you back on the seat is printed just when that happens.
- The words of the closing chat, in finished games and abandoned ones: the habits, the tells, the
  places and laps, the calls, how each child knew, the excuses and the counts. A hunch that isn't
  acted on leaves no trace in print, so there the tests can't tell "had wondered" from "had no
  idea", and that rests on the proof about the closing chat.
- That no child notices the flask in print, and that the listener hears your breath after it. A game
  is played with a swig and without, and has to match until a child could tell.
- That the flask is full at the start, where the prompt offers it, and what each refusal says.
- That every choice can be typed in its prompt's own words. A player who reads them from the prompts
  gets the same game as with the letters.
- Reading what you type, including mistyped and oversized lines, the prompts, and replay by seed.

## What's checked as the game runs
That no count overflows, that the narrator has a line to pick, and that only a child who knew is
asked how.
