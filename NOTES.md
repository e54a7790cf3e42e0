# Notes
There's no open question about the spec. These rules are full of spoilers, and "he" is the father.

## Rules that must always hold
1. **The children don't cheat.** If two afternoons have looked and sounded the same to a child, that
   child does the same in both, and remembers the same afterwards. That includes real wobbles,
   however many yards he has banked in secret. One child's lesson reaches another's only through
   the choice in rule 6, since they can all see who rides most boldly.
2. **Yards are banked only by grabbing the seat before the child looks back.** Every yard ridden
   alone is in the pile, banked or lost, and a banked yard is never taken away.
3. **Trust is fair.** Caught with empty hands, he loses the pile and some trust. Doubted while
   honest, he gains some. A right call never costs him trust or yards, and a wrong one always costs
   trust. Trust never changes over something that the child didn't see, or hear him say.
4. **Every habit can be learned from what's printed.** Each child has a different one, keeps it all
   afternoon, and shows it before he has to choose.
5. **Every wobble can be read, and a fake does no harm.** Only a child who has improved fakes one,
   and a fake never ends in a fall. Each child has a different tell, which every fake shows and no
   real wobble does. A child's first fake is clumsy, so that he can learn the tell: it's on smooth
   ground, and the feet keep pedaling. Every later one is practiced: it's at a hazard, and is worded
   just like a real wobble.
6. **Exactly one child ends up in on it,** in every game that's played to its end.
   - Just before the third lap, the most confident child is *chosen*, and will ride the home
     straight. A tie goes to the eldest: Mabel, then Otto, then Winnie. Nothing else has a say.
   - The chosen child is *in on it* from the next clue that gives him away. A look or a fall isn't
     such a clue, but the home straight's windows show everything.
   - That child keeps pedaling, and never looks back or really wobbles again. At the bench the child
     waits, so that a pile needs no lunge.
7. **Nobody fibs over ice cream.** What's said there happened, where and when it's said to have, and
   nothing that a child knew is left out. A child says only what he or she could know.
8. **A child who has seen his empty hands, by a look or a fall, never rides another stretch until he
   has hold of the seat.** So he's put back on it, unless the ride is over or the child sulks, and
   keeps the 1 puff that he got for letting go. Being put back banks nothing, changes no trust, buys
   no stretch without a check and gives back no promise. A child who knows from a clue, and keeps
   pedaling, just rides on.
9. **The flask has one swig for the afternoon, which changes nothing but his puff.** He never has
   more than 5 puff. No child notices the flask, and nothing after the last ride mentions it. A swig
   that's refused changes nothing, and isn't used up. On the home straight he may not drink until
   the child is in on it, or he could hold on past every window and break rule 6.
10. **Every choice that a prompt offers can be typed in the prompt's own words,** and then does just
    what its letter does, with the same refusals. That includes a line with both the grip and the
    answer. Capitals and spacing don't matter, and a price such as "for 2 puff" is no part of it.

## Other rules that a player would notice
The game's `help` gives the costs in puff and trust. These are left for the player to find out.

### Puff and tea
- Each ride starts with 5 puff on the first lap, 4 on the others and 2 on the home straight.
- A swig prints one line and the new status line, and then he's asked about his hands again. The
  prompt offers it only where he hasn't the puff to hold and may drink.
- A refused swig gets the first of these that applies, and then the same question again:
  - "Your hands have made their choice. Now it needs an answer."
  - "The flask is empty."
  - "You don't need it yet.", with 5 puff.
  - "Not until you've let go once. Otto still has something to find out.", on the home straight.

### Looking back
- The shadow checker sees the truth with the sun behind, has doubts with it ahead, and learns
  nothing in the shade.
- The listener learns nothing in a noisy place. In a hushed one, a wheezing father (2 to 4 puff)
  gives away where he is, a honking one (0 or 1) always sounds close, and a fresh one raises doubts.
  What counts is the puff that was last shown before he chooses, so a swig changes what's heard.
- With nothing to go on, any child may have a hunch. The odds in twelfths are 3 for each stretch
  with no sign of him, counting this one, less half the trust. The child who goes quiet adds 3. The
  tone of the question hints at them. Being hauled out of a real wobble doesn't count as a sign.
- The other two children fall quiet at random, and all three fidget. Neither means anything.
- A child who knows, or has a doubt that no promise settles, looks back, unless faking or in on it.
  A look that finds his hand buys that ride's next stretch without a check, though the child may
  still notice and say nothing.
- Saying no makes any child look who isn't in on it. If he's holding on, that costs 1 trust. If he
  isn't, he has owned up, which isn't being caught: the pile is lost, but it earns 1 trust.

### Trust and promises
- Trust starts at 6 of 10. At 0 the child sulks, and walks the rest of that ride. A child who starts
  a ride below 3 is brought up to 3 with a biscuit.
- A promise needs 4 trust to work, and never works again on a child who has caught him breaking one.
  A ride's one promise is spent even if the child had no doubt for it to settle.
- Being stranded at the bench counts as being caught in his last answer, so a promise costs double.
- A fib that a child notices without turning round costs nothing, even a promise, which still works
  on a later ride. A fall in trust would give away what the ice cream is there to reveal.
- Nobody sulks or lunges on the home straight, and a pile that's left there is never banked.

### Wobbles and calls
- A child gains 1 confidence for each stretch without a fall, or 2 if the child knows that it was
  ridden alone, and 2 more for finding him stranded at the bench.
- Real wobbles happen only at hazards, and take the feet off the pedals. The odds in twelfths are 4
  at a confidence of 0 to 5, 3 at 6 to 10, and 2 from 11. A father who hasn't the puff to hold can't
  prevent a fall. It counts as being caught, unless he called it, or said no, which costs no trust.
- A fake needs 6 confidence, and its odds are 8 in 12. A real wobble, or the quiet child's hunch,
  comes first.
- The tells are "Both elbows flap.", "Both knees knock." and "The back goes very straight." They're
  dealt regardless of habit. A real wobble ends with one of the other children's, by chance.
- In a hushed place, a faker hears whether he came running. A faker who couldn't tell carries on the
  same either way, and takes a call in the same words.
- He can call any wobble. At other times, a line with a call gets "Nobody's wobbling." and is
  ignored whole. A call isn't a promise, and never makes a child look. The child notices the same
  clues as after a yes.
- Called on a fake, a child stops, facing front, and doesn't check on that ride's next stretch. If
  he had let go, he keeps the 1 puff for that, strolls up and takes the seat, which banks the pile
  with this stretch in it.
- A child who's in on it, even as of that stretch, laughs at a call and keeps pedaling. That counts
  as a fake called, but otherwise goes like a yes.
- Calling a real wobble costs 2 trust if he's holding on. If he isn't, the child falls, the pile is
  lost and trust drops to 0.

### Chance
- Hunches, wobbles and fakes go by dice that are all thrown before the game starts, so a child may
  act on a whim, but no choice can touch the dice.
- Where the narrator has several wordings for one thing, most go round in turn for the whole family.
  So a sibling's ride can change which is printed, but never what it means.

### The ending
- Over ice cream, a faker counts only the sprints that he or she noticed, and says "at least" if
  there may have been more.
- Every child owns up to the tell, even one who never faked, and says where he called a fake and
  where he wrongly called a real wobble. A child who knew on the stretch after a call pleads
  embarrassment, and not a look.
- After the children's scores comes a line for the whole game, even if its figures are zero:
  "Fakes called: 2 of 7. Wrong calls: 1."
- A stretch that he quits before answering wasn't ridden. It isn't mentioned over ice cream, and a
  fake there isn't counted.
- If standard input can't be read, the game goes to the ice cream and then exits with 1.
