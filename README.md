# Table Manners for Philosophers

Teach a table of diners different rules for sharing forks, and watch deadlock, endless politeness
and starvation appear while dinner runs. Arrows show who waits for whom, a banner names what has
gone wrong, and a chart shows each diner's meals and longest wait.

    stet build
    tmp/main

It wants a UTF-8 terminal of 80 by 24 or more. That size has room to draw about twenty diners.

| Key | What it does |
|-|-|
| `1` to `8` | Open a lesson. The first three show deadlock, livelock and starvation. |
| arrows | Select a diner. |
| `m` | Teach them, or everyone, one of seven kinds of manners. |
| `u` | Lay out forks, spoons and knives, and choose who needs each. |
| `g` | Change how greedy they are. |
| `a`, `x` | Add a diner beside them, or remove them. |
| `s` | Have them snatch the utensil that they're waiting for. |
| space, `.`, `+`, `-` | Pause, take one step, go faster or go slower. |
| `p` | Switch between lockstep and a natural, uneven pace. |
| `r` | Restart dinner at this table. |
| `c` | Compare all the manners at this table, and replay what went wrong. |
| `?`, `q` | Get help, or quit. |

To begin, watch the first table freeze. Then press `m`, choose "backs off" and press Enter: one
polite diner thaws the circle. Now press `m`, `e` and `r` to make everyone that polite and start
again, and nobody eats at all.

Another cure for deadlock is to take a resource away from its holder. Press `1`, let the table
freeze, and press `s`: the selected diner snatches the utensil that they're waiting for, and its
holder keeps everything else. Only "left first", "right first" and "by number" diners snatch, and
never from someone who's eating, since a meal requires everything from its first bite to its last.
A snatch can leave someone holding utensils out of their usual order, so it may deadlock even diners
who all go by number.

Livelock and starvation both mean "for ever", which a running dinner can't show. So they go by rules
of thumb, three retreats running and three meals for each rival, and are withdrawn if they end.
Polite diners who crowd round the same utensils can be named in a livelock even where their dance
ends by itself. Such a notice can last for many ticks and keep coming back. The chart's meals show
whether the dance ends: if the dancers' meals keep growing, it does. If a meal or a deadlock gets in
the way of a dance, the livelock's notice can linger, or even first appear, before that dancer next
backs off. It goes when they do.

## Comparing manners

One dinner can mislead, so `c` tries the present table, with its needs, appetites and pace, over ten
dinners of 1,000 ticks. It does that with the manners as they are, and then with each of the seven
taught to everyone. The ten have different dice, which are the same for every row and every time.

| Column | What it gives |
|-|-|
| Meals | The whole table's meals in a dinner, averaged over the ten and rounded down. |
| Fewest | The fewest meals that any diner had in any one dinner. |
| Longest wait | The longest of any diner in any dinner, including one that hasn't ended. |
| Deadlock, Livelock, Starvation | How many of the dinners had that notice, even for a moment. |

0/10 doesn't prove that it can't happen. Dinner stands still until Esc or `q` closes the comparison.
A row shows "…" until it's complete. A lesson's rows take a fraction of a second. These are times
for all eight rows at larger tables, and a slower machine may take two or three times as long.

| Table | Diners | In lockstep | At a natural pace |
|-|-|-|-|
| Lesson 1's, with only forks | 100 | 0.5 s | 0.7 s |
| | 300 | 2 s | 3 s |
| Lesson 7's, with a shared spoon | 100 | 1.3 s | 1.3 s |
| | 300 | 5 s | 5 s |

In a crowd, 1,000 ticks can be too few to show starvation, since it takes three meals for each
rival. With lesson 7's spoon and "right first", it's announced in time for 48 diners but not for 49,
and for 50 it comes at tick 1,031. So the comparison gives a warning whenever a complete row has
Fewest 0, and 0/10 for all three troubles.

The waiter is first come, first served. In lockstep that feeds a round table one diner at a time,
however large it is, since each is in line behind a neighbour. So press `p`, and compare at a
natural pace too.

Enter gives the table the highlighted row's manners, and replays the first dinner that had its worst
trouble: deadlock, else livelock, else starvation. It's paused ten ticks before that notice, and the
hint gives the tick. A row with no trouble gives its first dinner, from the start.

## What's proved

These hold at any table, with any manners, and through any change made during dinner. A diner's
rivals are the others who need any of the same utensils. A stubborn diner's manners are "left
first", "right first" or "by number", and a polite one's are "backs off" or "rolls dice".

**Utensils, meals and waits**
- A utensil has at most one holder, and nobody holds one that they don't need.
- Whoever is eating holds everything they need, so two rivals never eat at once.
- A diner's meals go up by one just when they finish eating.
- A wait grows by one with each tick of hunger, and only a first bite ends it. The longest wait is
  the greatest length that any has reached, including one that's still going on.
- Someone coming or going, or getting other manners, needs or appetite, changes nobody's meals, wait
  or longest wait. A newcomer starts from nothing, and so does everyone after a restart.

**Arrows**
- A diner who's reaching, or saying "after you", waits for just those who hold what they're reaching
  for, or are ahead of them in the waiter's line for it. No other diner waits for anyone.
- When a diner takes their turn, they get nothing if they wait for someone. Otherwise they pick
  something up or start to eat.

**Deadlock**
- Each deadlock that's found is a circle of two or more stubborn diners, each reaching for something
  that they need and the next one holds. Every such circle is found.
- Until the table is changed or restarted, or someone snatches, that circle stays, and nobody in it
  eats.

**Livelock**
- Each livelock that's found is a circle of two or more hungry diners, each a rival of the next.
  None of them is in any deadlock. At least one isn't stubborn, and has said "after you" three times
  running in this wait.
- A polite diner's count starts again when they stop being hungry, or someone eats with the utensil
  that they want next. It also does when they give way to a stubborn diner who's in a deadlock, or
  is stuck behind a deadlock or a meal, however long the line.
- Any other "after you" over a utensil that's taken adds one. Nothing else in a tick changes the
  count.
- A livelock is withdrawn as soon as someone comes, goes, snatches, or gets other manners or needs.
- A circle of polite diners is always found once each has a count of three, and is remembered as
  giving way to the next. That this is remembered from one retreat to the next is only tested.

**Starvation**
- A diner is called starving just when they're hungry, have rivals, aren't named in a deadlock or a
  livelock, and have had three meals for each rival counted against them.
- A meal is counted against them just when a rival reaches its last bite during their present wait.
  The count starts again when they lose a rival, and no change to the table adds to it.

**Snatching**
- An attempt to snatch succeeds just when the diner is stubborn, and waits for someone who isn't
  eating.
- The utensil that they were reaching for passes to them, from the diner that they waited for. No
  other utensil moves, no tick goes by, and no dice are rolled.
- Nothing else about any diner changes, except that the counts toward a livelock start again. So
  everyone keeps their manners, needs, meals, waits and count toward starvation, and carries on with
  what they were doing.
- A snatch ends the lesson or a replay's hint. An attempt that snatches nothing changes nothing.

**Lessons**
- For as long as a lesson is open, dinner runs at that lesson's pace.

**The comparison and its replays**
- A row has ten dinners. Each starts with no meals or waits counted, at the table and the pace that
  the row was given, and with the row's manners.
- A row has figures, and can be replayed, just when all ten have run for 1,000 ticks. Each figure is
  then worked out as "Comparing manners" says. A dinner counts toward a trouble just if the banner
  would have been given that notice at one of its ticks.
- The warning is called for just when a complete row has Fewest 0, and none of its dinners had any
  trouble. That the dialog then shows it is only tested.
- A replay is the first of the ten with the row's worst trouble, exactly as it stood ten ticks before
  that notice first appeared, or at tick 0 if there weren't ten. That includes its dice. With no
  trouble, it's the first dinner at tick 0.
- For as long as a replay keeps its hint, its trouble first appears at just the hint's tick.
- Opening the comparison leaves dinner and its dice as they were.

**Where the proofs stop**
- Only a deadlock is proved to last. A livelock or starvation may end by itself just after it's
  announced.
- That diners follow their manners is only tested. That includes which of the utensils that they
  lack they reach for next, and that a polite diner really puts everything down after "after you".
- Each change above is proved by itself. That a key makes the right change and no other, to the
  selected diner or the highlighted row, is only tested.
- The banner is proved to be given a notice just when its trouble is found, with the names on three
  lines at most. The rest of the screen is only tested, including the arrows, the chart, the names,
  the hints, and which column each figure is shown in.
- The proofs assume that each tick, and each search for trouble, finishes without a panic.

## What's only tested

The arrows, the verdicts and the chart are compared with simple models after every tick and every
change of generated dinners, in which diners come, go, snatch, and get other manners and needs.

- That each circle is named just once, starting from its earliest seat.
- That a livelock with a stubborn diner in it is found, and that a livelock stays announced whatever
  goes on out of its way. Both are tried on a few chosen livelocks, beside generated tables.
- That the count toward starvation survives a change that takes no rival away.
- That everyone gets their turn, each kind of manners does what the menu says, and each lesson shows
  what it promises.
- That a lesson's title and hint go as soon as its table or its pace is changed.
- That the comparison's eight rows are given the present table, which dice they get, and that they're
  all completed. That a replay has as many diners as the table is checked on every call.
- That the comparison of 300 diners takes 30 seconds at most, and that keys are answered within a
  second meanwhile. The scripts in slow/ time this, and are run by hand.
- That dinner stands still while the comparison is open, and is unchanged when it's closed.
- That a replay's hint reads as foretold, and goes with just the keys that should end it.
- That `s` snatches while dinner is running or paused, but not in a dialog, and that the screen
  follows at once.
- That a livelock's notice, lingering or new, goes when a dancer backs off from a meal that has cut
  in. This is tried on one table of each kind.
- Which forks are laid and cleared when someone comes or goes.
- That everyone in trouble is named whole in its notice or counted in "… and N more", and nobody
  else is. This is read back from generated banners of 80 to 160 columns.
- The keys, and the rest of the drawing, including the diners' labels, both ends of each arrow, and
  the chart.

Positions in lists and overflow of numbers are checked at run time wherever they aren't proved safe.
