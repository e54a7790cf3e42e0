# Notes

## Rules that must always hold
1. **The children don't cheat.** If two afternoons have looked and sounded the same to a child, that
   child does the same in both, and remembers the same afterwards. That includes real wobbles,
   however many yards I've banked in secret. There's one way in which a child's lesson reaches
   another's: they can all see who rides most boldly, so the most confident gets to know. If two or
   three tie, it's the eldest of those: Mabel, then Otto, then Winnie. Nothing else has a say in it,
   and no child can see how far another trusts me.
2. **Yards are banked only by grabbing the seat before the child looks back.** Every yard ridden
   alone is in the pile, banked or lost, and a banked yard is never taken away.
3. **Trust is fair.** Caught with empty hands, I lose the pile and some trust. Doubted while honest,
   I gain some. It never changes over something that the child didn't see, or hear me say.
4. **Every habit can be learned from what's printed.** Each child has a different one, keeps it all
   afternoon, and shows it before I have to choose.
5. **Only a child who has improved fakes a wobble,** and a fake never ends in a fall.
6. **In the end one child knows, and keeps pedaling.** It's exactly one, in every game that's played
   to its end. That child never looks back again.
7. **Nobody fibs over ice cream.** What's said there happened, where and when it's said to have, and
   nothing that a child knew is left out. A child says only what he or she could know.
8. **A child who has seen my empty hands never rides another stretch until I've had hold of the seat
   again.** That's by a look or a fall. A child who knows from a clue, and keeps pedaling, rides on.
9. **Every wobble can be read.** Before a child's first practiced fake I've been shown the same tell
   in a clumsy one, and no real wobble of that child's ever shows it.
10. **A right call never costs me trust or yards, and a wrong one always costs trust.**
11. **I get one swig at most in an afternoon, and never have more than 5 puff.**
12. **The flask changes nothing but my puff.** An afternoon in which I don't drink goes as it would
    with no flask, apart from the help and the prompt that offers it. A swig that's refused changes
    nothing, and isn't used up.
13. **Every choice that a prompt offers can be typed in the prompt's own words,** and then does just
    what its letter does, with the same refusals. That includes a line with both the grip and the
    answer. Capitals and spacing don't matter, and a price such as "for 2 puff" is no part of it.
14. **On the home straight I may not drink until that child knows,** because of rule 6. I have 2
    puff for its 3 stretches, so that I have to let go by a window, and with a swig I could hold on
    all the way to the van. Until then the prompt doesn't offer it, and with tea left, `t` gets
    "Not until you've let go once. Otto still has something to find out."

## Other rules that a player would notice
The game's `help` gives the costs in puff and trust. These are left for the player to find out.
- Each ride starts with 5 puff on the first lap, 4 on the others and 2 on the home straight.
- A swig prints one line and the new status line, and then he's asked about his hands again, on the
  same stretch. The prompt offers it only where he hasn't the puff to hold and can take it.
- A refused swig gets one line, and the same question again. When he's asked for his answer, that's
  "Your hands have made their choice. Now it needs an answer." Otherwise it's "The flask is empty."
  once it's drunk, and before that "You don't need it yet." with 5 puff.
- The children don't notice the flask, and the ice cream, the score and the titles don't mention it.
- Trust starts at 6 of 10. At 0 the child walks the rest of that ride. A child who starts a ride
  below 3 is brought up to 3 with a biscuit.
- Caught, owning up or after a fall, he's put back on the seat if the ride has another stretch and
  the child doesn't sulk. He starts that stretch holding on, with the 1 puff that he got for letting
  go. It banks nothing, changes no trust, buys no stretch without a check and gives back no promise.
- The shadow checker sees the truth with the sun behind, has doubts with it ahead, and learns
  nothing in the shade.
- The listener learns nothing in a noisy place. In a hushed one, a wheezing father (2 to 4 puff)
  gives away where he is, a honking one (0 or 1) always sounds close, and a fresh one raises doubts.
  What counts is the puff that was last shown before he chooses, so a swig changes what's heard.
- With nothing to go on, any child may have a hunch. The odds in twelfths are 3 for each stretch
  with no sign of him, counting this one, less half the trust. The child who goes quiet adds 3. The
  tone of the question hints at them. Being hauled out of a real wobble doesn't count as a sign.
- Hunches, wobbles and fakes go by dice that are all thrown before the game starts, so a child may
  act on a whim, but no choice can touch the dice.
- The other two children fall quiet at random, and all three fidget. Neither means anything.
- Where the narrator has several wordings for one thing, most go round in turn for the whole family.
  So a sibling's ride can change which is printed, but never what it means.
- A promise needs 4 trust to work, and never works again on a child who has caught him breaking one.
- A ride's one promise is spent even if the child had no doubt for it to settle.
- Being stranded at the bench counts as being caught in his last answer, so a promise costs double.
- Owning up isn't being caught. The child looks and the pile is lost, but it earns 1 trust.
- A fib that a child notices without turning round costs nothing, even a promise, which still works
  on a later ride. A fall in trust would give away what the ice cream is there to reveal.
- Saying no while holding on makes the child look, and costs 1 trust. Like any look that finds his
  hand, it buys one stretch without a check, though the child may still notice and say nothing.
- A child gains 1 confidence for each stretch without a fall, or 2 if the child knows that it was
  ridden alone, and 2 more for finding him stranded at the bench.
- Real wobbles happen only at hazards, and take the feet off the pedals. The odds in twelfths are 4
  at a confidence of 0 to 5, 3 at 6 to 10, and 2 from 11. A fall counts as being caught, unless he
  called it, or said no, which leaves trust as it was. A father who hasn't the puff to hold can't
  prevent one.
- A child's first fake is clumsy: it's on smooth ground, and the feet keep pedaling. Every later one
  is practiced: it's at a hazard, and is worded just like a real wobble. Both need 6 confidence, and
  the odds are 8 in 12. A real wobble, or the quiet child's hunch, comes first.
- Every wobble ends with "Both elbows flap.", "Both knees knock." or "The back goes very straight."
  Each child is dealt a different one as a tell, afresh in each game and regardless of habit. A fake
  always shows it, and a real wobble shows one of the other two, by chance.
- A faker doesn't look back unless he says no, but in a hushed place hears whether he came running.
  A faker who couldn't tell carries on the same either way, and takes a call in the same words.
- He can call any wobble. At other times, a line with a call gets "Nobody's wobbling." and is
  ignored whole. A call isn't a promise, and never makes a child look.
- Called on a fake, a child stops, facing front. If he had let go, he strolls up and takes the seat,
  which banks the pile with this stretch in it. He keeps the 1 puff for letting go, and starts the
  next stretch holding on. Whatever his grip, that ride's next stretch goes without a check, as
  after a look that finds his hand. The child notices and remembers the rest as for any fake.
- The child who knows, even as of that stretch, laughs at a call and keeps pedaling. That counts as
  a fake called, but otherwise goes like a yes.
- Calling a real wobble costs 2 trust if he's holding on. If he isn't, the child falls, the pile is
  lost and trust drops to 0.
- The child who will know is picked, by rule 1, just before the third lap. At the next clue
  that gives him away, that child stops looking back and really wobbling, and always waits at the
  bench, so that a pile needs no lunge. Catching him by a look or a fall isn't such a clue. The home
  straight is that child's, and its windows show everything.
- Nobody sulks or lunges on the home straight, and a pile that's left there is never banked.
- Over ice cream, a faker counts only the sprints that he or she noticed, and says "at least" if
  there may have been more.
- Over ice cream every child owns up to the tell, even one who never faked, and says where he called
  a fake and where he wrongly called a real wobble. A child who knew on the stretch after a call
  pleads embarrassment, and not a look.
- After the children's scores comes a line for the whole game, even if its figures are zero:
  "Fakes called: 2 of 7. Wrong calls: 1."
- A stretch that he quits before answering wasn't ridden. It isn't mentioned over ice cream, and a
  fake there isn't counted.
- If standard input can't be read, the game goes to the ice cream and then exits with 1.
