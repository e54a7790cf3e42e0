# Reviews

## 2027-01-06, at 535da7b (after the flask)
**No bug found.** What was tried, all on the built program:
- 10,000 random games, 1,755 of them abandoned part way, against a separate score kept from the
  printed text. It checked every status line and grip prompt, each swig and refusal, the habits'
  clues, fakes and calls, sulks, the bench, who ends up knowing, and the places that are named over
  ice cream. 5,715 of the games had a swig.
- 1,000 games with no swig, with mistyped lines among the moves, against the build from before the
  flask. They match, apart from the offer and the help.
- Drinking at a wobble, in front of the listener, with a pile, before the bench, twice, with 5 puff,
  at the answer prompt and on the home straight.
- Capitals, tabs, CRLF, no last newline, a million lines of `t` (2 s), a 40 MB line (12 s), the
  game's own output as its input, closed or unreadable input, and seeds at and past their limits.

### For the owner to decide
1. **A swig that's saved for the home straight can be refused, which the ticket doesn't provide
   for.** It's deliberate, and is the open question in NOTES.md.
   - Input: `--seed 47`, `l p` 15 times, `h y`, and then `t` at the palm house, with 0 puff and a
     full flask.
   - By the ticket, the prompt offers `(t)ea`, and `t` gives 2 puff.
   - The game asks "Holding on would take 1 puff. (l)et go?", and `t` gets "Not until you've let go
     once. Otto still has something to find out." That also hints at the ending. A player who holds
     on at the first two windows is refused on the last stretch too, and never gets the swig.
   - Allowing it would let him hold on all the way to the van, so that no child would ever know,
     against SPEC.md. So keep the refusal, or have the home straight changed.
