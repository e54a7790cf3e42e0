# Reviews
The owner has settled all three choices below. The answers are rules 1, 13 and 14 in NOTES.md.

## 2027-01-06, at 535da7b (after the flask)
**No bug found.** What was tried, all on the built program:
- 10,000 random games, 1,755 of them abandoned part way, against a separate score kept from the
  printed text. It checked every status line and grip prompt, each swig and refusal, the habits'
  clues, fakes and calls, sulks, the bench, who ends up knowing, and the places that are named over
  ice cream. 5,715 of the games had a swig.
- 1,000 games with no swig, with mistyped lines among the moves, against the build from before the
  flask. They match, apart from the offer and the help.
- Drinking at a wobble, in front of the listener, with a pile, before the bench, twice, with 5 puff,
  at the answer prompt and on the home straight.
- Capitals, tabs, CRLF, no last newline, a million lines of `t` (2 s), a 40 MB line (12 s), the
  game's own output as its input, closed or unreadable input, and seeds at and past their limits.

### For the owner to decide
1. **A swig that's saved for the home straight can be refused, which the ticket doesn't provide
   for.** It's deliberate, and is the open question in NOTES.md.
   - Input: `--seed 47`, `l p` 15 times, `h y`, and then `t` at the palm house, with 0 puff and a
     full flask.
   - By the ticket, the prompt offers `(t)ea`, and `t` gives 2 puff.
   - The game asks "Holding on would take 1 puff. (l)et go?", and `t` gets "Not until you've let go
     once. Otto still has something to find out." That also hints at the ending. A player who holds
     on at the first two windows is refused on the last stretch too, and never gets the swig.
   - Allowing it would let him hold on all the way to the van, so that no child would ever know,
     against SPEC.md. So keep the refusal, or have the home straight changed.

## 2027-01-06, at 73b287d (where the last review didn't look)
**No bug found.** What was tried, all on the built program:
- The rules that the printed text doesn't show. A separate model, given each seed's dice, predicted
  20,000 whole games on 5,000 seeds: every wobble, silence, tone of the question, look and score.
  It also predicted which child gets to know, which README.md says isn't proved, and "had wondered"
  against "had no idea", which the tests can't tell apart. All matched. In a scratch copy with the
  pick of that child changed, the model caught the change.
- 2,000 careful games, which won each of the top four titles.
- A real terminal: Ctrl-D at each prompt and in mid-line, Ctrl-C, stopping and resuming, a hangup,
  non-blocking input, an arrow key and pasted moves. Each prompt shows before the game waits, on a
  terminal and through a pipe.
- A full or closed output, a byte order mark, and odd or repeated options.

### For the owner to decide
1. **When children tie for most confident, trust decides who gets to know, and no rule says so.**
   Rule 1 in NOTES.md gives riding boldly as the one way in which a child's lesson reaches
   another's. This is a second way, though it gives no secret away.
   - Input: `--seed 20`, and `l n` 36 times. Then play it again with `l y` as the 20th move.
   - In both games Otto's first two laps go the same way, and the children's confidence is 20, 20
     and 16. But Mabel's trust is 10 in the first, and 8 in the second.
   - At the chestnuts on lap 3, Otto looks back and stops in the first game. In the second he says
     "I know", and keeps pedaling.
   - Trust broke a tie in about one game in five, random or careful. If trust ties too, the eldest
     is picked. So add both to the rules, or have ties go by age alone, which would change how
     some seeds play.
2. **Two prompts refuse their own words.** It costs no move, and the short forms work.
   - `--seed 3`, `h`, and then `call it` at "(y)es, (p)romise, (n)o or (c)all it?"
   - `--seed 1`, `h y` three times, `l y`, and then `grab hold` at "Grab (h)old for 2 puff".
   - Each gets "You're too out of breath for that.", though `hold on` and `let go` are accepted.
