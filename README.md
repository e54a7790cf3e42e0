# Are You Still Holding On

This is a bluffing game for one player, in the terminal. You're a father with very little puff,
teaching three children to ride a bicycle. On each stretch of the park you secretly hold on or let
go, and then answer the question from the front: "Have you still got me?" The children have ways of
checking, and before long they learn to fib back. It all comes out at the end, over ice cream.

## How to play
Build the game with `stet build`, and then run `tmp/main`. Each game ends by printing its seed, and
`tmp/main --seed 12` plays the afternoon with that seed over again.

Your aim is to bank as many yards as you can. Yards that a child rides alone go on a pile, and you
bank the pile by grabbing the seat again before the child looks back. If you're caught with empty
hands, you lose the pile and some of that child's trust. You can't just hold on, because that costs
puff. Each child rides three laps of five stretches, and then one of them rides the home straight.

On each stretch you choose your grip, and then your answer. You can type both on one line, as in
`l y`, and a prompt's own words work as well as its letter.

| Type | To |
|-|-|
| `h` or `l` | hold on, or let go |
| `y`, `p` or `n` | answer yes, promise that you're holding on, or answer no |
| `c` | answer a wobble by calling it a fake |
| `t` | take your one swig of tea before you choose your grip, for 2 puff |
| `help` | read the rules, with all the costs |
| `quit` | go straight for ice cream, as the end of the input also does |

Watch the children closely. One checks your shadow, one listens for wheezing, and one goes quiet
just before turning round. As they improve they start to fake wobbles, but each has a tell. The
habits and the tells are dealt afresh in each game.

## An example
Run `tmp/main --seed 12`, and type the three lines that are marked with `>`, leaving out the mark.
After the rules, the game prints this. You hold on once, let go in the shade, and grab the seat just
before Mabel looks back.

```
=== Lap 1 of 3: Mabel ===
Mabel, who is eight and intends to be a judge, inspects the brakes and gets
on.

--- 1 of 5: the football pitch (30 yards, sun behind, noisy, a stray ball)
The under-nines are losing, and their parents have advice.
Mabel's helmet tips toward the sunlit ground.
Mabel: "For the record, I did not ask to learn this."
Puff 5 [#####] fresh | Pile 0 | Banked 0 | Trust 6/10
Next: the yew hedge (shade, hushed)
(h)old on for 1 puff, or (l)et go?
> h y
You keep hold.
Mabel: "Have you still got me?"
You: "Like a limpet!"
A jogger gives you a look of real pity.

--- 2 of 5: the yew hedge (15 yards, shade, hushed)
Twelve feet of solid gloom, in which nothing has stirred since 1890.
Mabel nods to a passing baby.
Mabel: "Priya learned in one day. But her father plays squash."
Puff 4 [####.] wheezing | Pile 0 | Banked 0 | Trust 6/10
Next: the sundial (sun ahead, hushed)
(h)old on for 1 puff, or (l)et go?
> l y
One finger at a time, you let go.
Mabel: "Have you still got me?"
You: "Yes! Eyes front!"
It stays up. It actually stays up.
[15 yards on the pile]

--- 3 of 5: the sundial (15 yards, sun ahead, hushed)
You run straight into the dazzle. A man is asleep under a newspaper.
Mabel is studying the sunlit ground beside the front wheel.
Mabel: "If I fall off, is that your fault or the council's?"
Puff 5 [#####] fresh | Pile 15 | Banked 0 | Trust 6/10
Next: the weir (shade, noisy)
Grab (h)old for 2 puff, or (l)et go a bit longer?
> h y
You put on a horrible spurt and grab the seat.
Mabel: "Just to confirm. Have you still got me?"
You: "Would I let go?"
Mabel hunts for something on the path, can't find it, and looks back. There's
your hand, on the seat. You press your free hand to your heart, which needed
it anyway. "Sorry," says Mabel.
[15 yards banked, trust up to 8]
```

## What's proved
The compiler proves these for every seed, whatever moves you make. They give away some of the game.

- **The children don't cheat.** Where a child can't see or hear your grip, it makes no difference to
  what the child believes or whether the child looks back. A child who is sure that you've let go
  is never wrong.
- **The habits are dependable.** Except in a real wobble, the shadow checker and the listener notice
  every clue of their kind that gives you away. The child who goes quiet never turns in mid-ride
  without going quiet first, unless you say no.
- **No yard goes missing.** Each one that's ridden alone is in the pile, banked or lost.
- **Trust is fair.** Being caught in a fib lowers it, being wrongly doubted raises it, and telling
  the truth never lowers it. It stays between 0 and 10.
- **Fakes can be told from real wobbles.** A fake always shows the child's tell, and never ends in a
  fall. A real wobble never shows that tell. A right call costs no trust and no yards, and a wrong
  one always costs trust.
- **You never hold on without the puff,** and you get one swig of tea at most.
- **A child who turns round or falls, and sees your empty hands, doesn't ride on** until you have
  hold of the seat.
- **Exactly one child ends up in on it,** unless you stop early. That child knows that you let go,
  and keeps pedaling. It's the one who was most confident as the last lap began, or the eldest of
  those who tied.
- **The chat over ice cream starts from the truth.** It counts a stretch as one where the child knew
  and kept quiet just when that's what happened.

## What's only tested
The proofs are about moves and what comes of them. Reading what you type, and putting what happens
into words, are only tested. Most of the tests play whole games, and check these things.

- The printed words give away no secret, either during a ride or over ice cream.
- A player who reads only what's printed can learn every habit and spot every fake.
- The figures for puff, yards and trust match a score that's kept separately.
- Wobbles and fakes come with the right odds.
- What the children say over ice cream matches what happened on the rides.
- The prompts take their own words, a mistyped line costs nothing, and a seed replays its game.

A few things are checked as the game runs instead, such as that no count overflows.

## Working on it
SPEC.md is the owner's brief, and NOTES.md has the detailed rules, spoilers and all. Run
`stet prove` for the proofs and `stet test --scripts` for the tests. `stet prove --list-claims`
prints exactly what's proved, which is more than the list above.

| In src/ | You'll find |
|-|-|
| game, chosen, plan | the course of the afternoon, who ends up in on it, and the dice |
| prompts, command | the reading of what you type |
| pupil, mind, senses, outcomes | what happens on one stretch, and how a child decides |
| ride_rules, secrets, calls | the rules that are proved of one stretch |
| father, flask, stake, park, tells | puff, tea, yards, places and tells |
| narrator, patter, display, ice_cream | the words that the game prints |

The tests are the `.tests` files beside them, each named for its subject. Three of those only hold
helpers: `players` plays games, `transcript` reads them back, and `dice` builds stretches.
