# Reviews

## 2027-01-08, at e6a5134

**No bug found.** I tried these in the built program, at 80 by 24:

- About 9,900 random moves at tables of one to eight: steps, snatches, restarts, comings and goings,
  and changes of manners, needs and appetite. After each, the chart, the notices, the selected
  diner's line, the utensils drawn and the number of arrowheads agreed with a throwaway model. It
  covered lockstep only, and not "rolls dice".
- Snatching back, from someone who's saying "after you" or eating, in a replay and in each dialog.
- Comparing up to 100 diners, at both paces and with shared spoons. The rows of 100 took 9 to 26 s,
  and `q` answered within 0.2 s meanwhile.
- A lone diner, a table with no utensils, frozen circles of up to 30, and 300 diners at top speed.
  Circles of up to 22 had all their arrowheads.
- Each speed, resizing from 1 by 1 to 300 by 100 under each dialog, Ctrl-C, and no terminal.

### For the owner to decide

None of these breaks a rule in README.md or NOTES.md, but each could mislead a student. The keys
start from a paused dinner.

1. **Should `s` take from someone who's eating, or else say why it doesn't?** Press `4`, step to
   tick 4, select Cicero and press `s`. Cicero takes "left first" and "waits for Diotima", so by the
   ticket he snatches, but the screen doesn't change. This is the open question in NOTES.md.
   Refusing keeps SPEC.md's rule on meals, and only the help and README.md explain it.
2. **Should a snatch be able to cause a deadlock among "by number" diners without a word?** Press
   `7`, `x` three times and `r`, step to tick 4, and press down and `s`. DEADLOCK names Diotima and
   Erasmus. The circle is real, but lesson 7 has just said that "Numbered order can't deadlock", and
   only NOTES.md gives the exception.
3. **Should the comparison warn that 1,000 ticks can be too few to show starvation?** Press `7`, `a`
   45 times and `c`. "right first" has Starvation 0/10, though its Fewest is 0 and its Longest wait
   997. With five diners it has 10/10. Three meals for each of 49 rivals take until tick 1,031. With
   100 diners at a natural pace, every row has 0/10, so the column can't tell fair from unfair.

## 2027-01-08, a second review, at 93cfa66

**One minor bug, of speed. No wrong answer or panic found.** The keys below start from a paused
dinner, at 80 by 24.

### The bug: comparing a large table takes minutes

- **Input:** press `1`, `a` 295 times and `c`. Holding `a` down gets there, and NOTES.md says that
  there's no limit on diners.
- **Right answer:** the same eight rows, in seconds. A throwaway C++ model of just this round table
  gave all 48 figures in under a second.
- **What it did:** the last row came after 136 s, on an idle machine. It took 55 s for 200 diners,
  and 12 s for 100. The figures were right, and keys were answered within 0.4 s meanwhile.

### What I tried

I wrote the models after reading the code, so they could share a mistake in its rules.

- The natural pace and "rolls dice", which the first review's model lacked. At 71 random tables of
  two to eight, about 8,100 moves, 568 rows of the comparison and 71 replays in the built program
  agreed with a model that rolls the same dice. That was at 120 by 44, and included the timeline,
  each diner's label and colour, and which utensils were highlighted.
- In that model alone, 54,000 tables of 400 ticks each. No livelock's notice outlasted the gap that
  rule 10 allows, and no whole table stayed hungry for over 40 ticks without a circle being named.
- 30,000 random keys in bursts, in three sizes of window. Pasted text, capitals, control and
  function keys, mouse reports and invalid UTF-8 changed nothing, at the table or in any dialog.
- Four signals during a comparison, closing the terminal, and holding a key down at top speed.
- Comparing five diners with 30 spoons, and 200 with a frozen pair who keep the only spoon.

### For the owner to decide

These keep to the rules as they're written. The three questions above are still open too.

4. **Should a livelock's notice of one tick count in the comparison, and outrank starvation?** Press
   `7`, `a`, `p` and `c`. "backs off" has Livelock 4/10 and Starvation 10/10. Its replay shows
   LIVELOCK at tick 590 alone, and never again by tick 1,000, so a student can easily miss it.
5. **Is a livelock that keeps coming back still "for a moment"?** Have six normal eaters back off in
   lockstep, needing forks [1,6,4], [7,5,3], [6,1,2,5], [7,3,2,5], [3,4,5,6] and [2,4,3], and
   restart. LIVELOCK is shown in 293 of the first 1,000 ticks, for up to 21 running, though each
   diner has 9 to 27 meals.
6. **Should the waiter feed a round table one diner at a time?** Press `1`, teach everyone "asks
   waiter", and press `a` 15 times and `r`. No two of the twenty eat at once in 1,000 ticks, since
   each is in line behind a neighbour. So the row has 199 meals, as it does for five diners or 300,
   against 1,810 for "all or none". At a natural pace it's 1,294 against 1,482. A student could
   blame the waiter for what lockstep causes.
