# Notes

## Open questions about the spec
- **Is owning up the same as being caught?** Taken as no. Answering "no" with empty hands makes the
  child look, so the pile is lost, but it earns a little trust instead of costing some.
- **May a child act on a whim?** Taken as yes. The odds of a hunch come from what the child
  remembers, and the dice are all thrown before the game starts, so no choice can touch them.
- **Does "eventually one knows" mean in every game?** Taken as yes: exactly one child, in every game
  that's played to its end.

## Rules that must always hold
1. **The children don't cheat.** If holding on and letting go would look and sound the same to a
   child, the child does the same thing either way, and remembers the same afterwards.
2. **Yards are banked only by grabbing the seat before the child looks back.** Every yard ridden
   alone is in the pile, banked or lost, and a banked yard is never taken away.
3. **Trust is fair.** Caught with empty hands, I lose the pile and some trust. Doubted while honest,
   I gain some. It never changes over something that the child didn't see.
4. **Every habit can be learned from what's printed.** Each child has a different one, keeps it all
   afternoon, and shows it before I have to choose.
5. **Only a child who has improved fakes a wobble,** and a fake never ends in a fall.
6. **In the end one child knows, and keeps pedaling.** That child never looks back again.
7. **Nobody fibs over ice cream.** What's said there happened, where and when it's said to have, and
   nothing that a child knew is left out.
