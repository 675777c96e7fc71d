# Reviews

## 2027-01-08, at e6a5134

**No bug found.** I tried these in the built program, at 80 by 24:

- About 9,900 random moves at tables of one to eight: steps, snatches, restarts, comings and goings,
  and changes of manners, needs and appetite. After each, the chart, the notices, the selected
  diner's line, the utensils drawn and the number of arrowheads agreed with a throwaway model. It
  covered lockstep only, and not "rolls dice".
- Snatching back, from someone who's saying "after you" or eating, in a replay and in each dialog.
- Comparing up to 100 diners, at both paces and with shared spoons. The rows of 100 took 9 to 26 s,
  and `q` answered within 0.2 s meanwhile.
- A lone diner, a table with no utensils, frozen circles of up to 30, and 300 diners at top speed.
  Circles of up to 22 had all their arrowheads.
- Each speed, resizing from 1 by 1 to 300 by 100 under each dialog, Ctrl-C, and no terminal.

### For the owner to decide

None of these breaks a rule in README.md or NOTES.md, but each could mislead a student. The keys
start from a paused dinner.

1. **Should `s` take from someone who's eating, or else say why it doesn't?** Press `4`, step to
   tick 4, select Cicero and press `s`. Cicero takes "left first" and "waits for Diotima", so by the
   ticket he snatches, but the screen doesn't change. This is the open question in NOTES.md.
   Refusing keeps SPEC.md's rule on meals, and only the help and README.md explain it.
2. **Should a snatch be able to cause a deadlock among "by number" diners without a word?** Press
   `7`, `x` three times and `r`, step to tick 4, and press down and `s`. DEADLOCK names Diotima and
   Erasmus. The circle is real, but lesson 7 has just said that "Numbered order can't deadlock", and
   only NOTES.md gives the exception.
3. **Should the comparison warn that 1,000 ticks can be too few to show starvation?** Press `7`, `a`
   45 times and `c`. "right first" has Starvation 0/10, though its Fewest is 0 and its Longest wait
   997. With five diners it has 10/10. Three meals for each of 49 rivals take until tick 1,031. With
   100 diners at a natural pace, every row has 0/10, so the column can't tell fair from unfair.
