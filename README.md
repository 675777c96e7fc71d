# Table Manners for Philosophers

This is a terminal program for students of concurrent programming. It brings the dining philosophers
to life: diners sit round a table, and each needs utensils that others need too, as threads need
locks. You teach them different rules for sharing, called manners, and watch deadlock, livelock and
starvation appear while dinner runs.

## Building and running it

You need Stet, and a UTF-8 terminal of 80 by 24 or more. That size has room to draw about twenty
diners. Run these commands in the project's folder. Then press `?` for help, or `q` to quit.

    stet build
    tmp/main

## A first experiment

Dinner's time passes in ticks. Press space to pause it, `1` to start the first lesson afresh, and
`.` three times to take three ticks. You'll see this screen.

```
 Table Manners  1. The frozen circle                 tick 3 · lockstep · paused
 Everyone takes their left fork, and keeps it while they wait for the right.
                                             ╭─────────────────────────────────╮
                    Arendt                   │        Meals       Longest wait │
                ⢀⣀⡤ frozen                   │Arendt   0           0           │
            ⣠⠴⠒⠉⠁ left first ◄⠓⠦⣄            │Bacon    0           0           │
         ⢀⠴⠋                     ⠙⠦⡀         │Cicero   0           0           │
       ◣⡴⠉      ▄▄▄    Ψ1 ▄▄▄      ⠈⢦⡀       │Diotima  0           0           │
    Bacon     ▄               ▄    Erasmus   │Erasmus  0           0           │
   frozen   ▄Ψ2                 ▄   frozen   │                                 │
 left first                    Ψ5 left first │        Lately                   │
     ⢸                                 ▲     │Arendt  ···                      │
     ⢸                                 ⡇     │Bacon   ···                      │
     ⠈⣇     ▀                   ▀     ⣸⠁     │Cicero  ···                      │
      ⠘⢆      ▀Ψ3         Ψ4  ▀      ⡰⠃      │Diotima ···                      │
       ⠈⠳◢      ▀▀▀       ▀▀▀      ⣠⠞⠁       │Erasmus ···                      │
          Cicero             Diotima         │· think ─ wait ~ back off ■ eat  │
          frozen             frozen          │                                 │
        left first ⠒⠒⠒⠒⠒⠒► left first        ╰─────────────────────────────────╯
 Arendt · left first · normal eater · needs Ψ1 Ψ2 · waits for Bacon
  DEADLOCK  Arendt → Bacon → Cicero → Diotima → Erasmus → Arendt
 A frozen circle: each waits for the next, and none of them will let go.
 ↑↓ diner  m manners  u utensils  g greed  a add  x remove  c compare  ? help
 1-8 lesson  space pause  . step  +- speed  p pace  s snatch  r restart  q quit
```

Each Ψ is a fork, and the arrows show who waits for whom. The chart on the right gives each diner's
meals and longest wait, and the banner below names what has gone wrong. Here everyone holds their
left fork and waits for the right one, so nobody will ever eat. That's a deadlock.

Now make Arendt polite. Press `m`, down three times to choose "backs off", and Enter. Then press `.`
three times. She puts her fork down, Erasmus eats with it, and the banner says that all is well.

```
  DINING  1 eating, 4 hungry, 0 thinking
```

What if everyone were that polite? Press `m` and `e` to teach them all, `r` to restart dinner, and
`.` twelve times. They keep picking their forks up and putting them down together, and nobody eats
at all. That's a livelock.

```
  LIVELOCK  Arendt → Bacon → Cicero → Diotima → Erasmus → Arendt
```

## A first comparison

One dinner can mislead, so the program can try all the manners for you, over ten dinners each. Press
`1` to go back to the first table, and then `c`.

```
               Meals  Fewest  Longest wait  Deadlock  Livelock  Starvation
  as it is         0       0           997     10/10      0/10        0/10
  left first       0       0           997     10/10      0/10        0/10
  right first      0       0           997     10/10      0/10        0/10
  by number      380      75            22      0/10      0/10        0/10
  backs off        0       0           997      0/10     10/10        0/10
  rolls dice     266      41           161      0/10      0/10       10/10
  all or none    398      79            10      0/10      0/10        0/10
  asks waiter    199      39            20      0/10      0/10        0/10
```

The last three columns count the dinners that had each trouble. All ten deadlocked with "left
first", and none had any trouble with "by number". Press down four times to choose "backs off", and
Enter to replay it. Dinner is paused at tick 2, and the hint under the title says what's coming.

```
 The first LIVELOCK is at tick 12. Press . to step, or space to run.
```

## The keys

| Key | What it does |
|-|-|
| `1` to `8` | Open a lesson. |
| arrows | Select a diner. |
| `m` | Teach them, or everyone, one of seven kinds of manners. |
| `u` | Lay out forks, spoons and knives, and choose who needs each. |
| `g` | Change how greedy they are. |
| `a`, `x` | Add a diner beside them, or remove them. |
| `s` | Have them snatch the utensil that they're waiting for. |
| space, `.`, `+`, `-` | Pause, take one step, go faster or go slower. |
| `p` | Switch between lockstep and a natural, uneven pace. |
| `r` | Restart dinner at this table. |
| `c` | Compare all the manners at this table, and replay what went wrong. |
| `?`, `q` | Get help, or quit. |

In lockstep, thinking and eating take exactly their usual time, and the earlier seat wins a tie. At
a natural pace, both are left to chance, for which each dinner has its own dice. A greedy diner
thinks less and eats for longer.

## The seven manners

The manners fall into three groups. A stubborn diner never lets go of anything until they have
eaten. A polite one says "after you" and puts everything down if the next utensil is taken. The rest
take everything at once, and hold nothing while they wait.

| Manners | Group | What the diner does |
|-|-|-|
| left first | stubborn | They take their utensils from left to right. |
| right first | stubborn | They take them from right to left. |
| by number | stubborn | They take the one with the lowest number first. |
| backs off | polite | They go from left to right, and pause before they try again. |
| rolls dice | polite | They back off in the same way, but pause for a random time. |
| all or none | all at once | They touch nothing until everything that they need is free. |
| asks waiter | all at once | A waiter hands them everything, and serves the longest wait first. |

## The eight lessons

| Lesson | What it shows |
|-|-|
| 1. The frozen circle | Everyone takes their left fork first, and they deadlock. |
| 2. After you | Everyone backs off at the same moment, and they livelock. |
| 3. Greedy neighbours | Erasmus takes all or none, and starves between two who take turns to eat. |
| 4. The odd one out | Erasmus starts with the right fork, so the circle can never close. |
| 5. Courtesy with dice | Random pauses end lesson 2's livelock, but an unlucky diner can starve. |
| 6. Ask the waiter | A waiter feeds everyone, despite the appetites of lesson 3. |
| 7. One serving spoon | Numbered order avoids deadlock, but one spoon means one meal at a time. |
| 8. It worked yesterday | Lesson 1's manners seem fine at a natural pace, and then deadlock. |

## The three troubles

A diner's rivals are the others who need any of the same utensils. The banner has a notice for each
of three ways to go hungry.

- A **deadlock** is a circle of diners, each waiting for the next and unwilling to let go.
- A **livelock** is a circle of diners who keep getting in each other's way and backing off, so that
  they're busy but never eat. It looks like a dance, so those in it are called dancers.
- **Starvation** is one diner staying hungry while their rivals eat again and again.

Livelock and starvation both mean "for ever", which a running dinner can't show. So they go by rules
of thumb, and their notices are withdrawn if they end. A livelock is announced after three retreats
running, and starvation once a single wait has lasted through three meals for each rival.

Polite diners who crowd round the same utensils can be named in a livelock even where their dance
ends by itself. Such a notice can last for many ticks and keep coming back. The chart's meals show
whether the dance ends: if the dancers' meals keep growing, it does. If a meal or a deadlock gets in
the way of a dance, the livelock's notice can linger, or even first appear, before that dancer next
backs off. It goes when they do.

## Snatching

Another cure for deadlock is to take a resource away from its holder. Press `1`, `.` three times to
freeze the table, and `s`. The selected diner snatches the utensil that they're waiting for, and
goes on at their turn in the next tick. Its holder keeps everything else.

Only stubborn diners snatch, and never from someone who's eating, since a meal requires everything
from its first bite to its last. A snatch can leave someone holding utensils out of their usual
order. They then reach for the first that they lack, so it may deadlock even diners who all go by
number.

## Comparing manners

The comparison tries the present table, with its needs, appetites and pace, over ten dinners of
1,000 ticks. It does that with the manners as they are, and then with each of the seven taught to
everyone. The ten have different dice, which are the same for every row and every time.

| Column | What it gives |
|-|-|
| Meals | The whole table's meals in a dinner, averaged over the ten and rounded down. |
| Fewest | The fewest meals that any diner had in any one dinner. |
| Longest wait | The longest of any diner in any dinner, including one that hasn't ended. |
| Deadlock, Livelock, Starvation | How many of the dinners had that notice, even for a moment. |

0/10 doesn't prove that it can't happen. Dinner stands still until Esc or `q` closes the comparison.
A row shows "…" until it's complete. A lesson's rows take a fraction of a second. These are times
for all eight rows at larger tables, and a slower machine may take two or three times as long.

| Table | Diners | In lockstep | At a natural pace |
|-|-|-|-|
| Lesson 1's, with only forks | 100 | 0.5 s | 0.7 s |
| | 300 | 2 s | 3 s |
| Lesson 7's, with a shared spoon | 100 | 1.3 s | 1.3 s |
| | 300 | 5 s | 5 s |

In a crowd, 1,000 ticks can be too few to show starvation, since it takes three meals for each
rival. With lesson 7's spoon and "right first", it's announced in time for 48 diners but not for 49,
and for 50 it comes at tick 1,031. So the comparison gives a warning whenever a complete row has
Fewest 0, and 0/10 for all three troubles.

The waiter is first come, first served. In lockstep that feeds a round table one diner at a time,
however large it is, since each is in line behind a neighbour. So press `p`, and compare at a
natural pace too.

Enter gives the table the highlighted row's manners, and replays the first dinner that had its worst
trouble: deadlock, else livelock, else starvation. It's paused ten ticks before that notice, and the
hint gives the tick. A row with no trouble gives its first dinner, from the start.

## What's proved

`stet prove` checks these. They hold at any table, with any manners, and through any change made
during dinner. The proofs assume that each tick, and each search for trouble, finishes without a
panic. Positions in lists and overflow of numbers are checked at run time wherever they aren't
proved safe. That a replay has as many diners as the table is checked on every call.

**Utensils, meals and waits**
- A utensil has at most one holder, and nobody holds one that they don't need.
- Whoever is eating holds everything they need, so two rivals never eat at once.
- A diner's meals go up by one just when they finish eating.
- A wait grows by one with each tick of hunger, and only a first bite ends it. The longest wait is
  the greatest length that any has reached, including one that's still going on.
- Someone coming or going, or getting other manners, needs or appetite, changes nobody's meals, wait
  or longest wait. A newcomer starts from nothing, and so does everyone after a restart.

**Arrows**
- A diner who's reaching, or saying "after you", waits for just those who hold what they're reaching
  for, or are ahead of them in the waiter's line for it. No other diner waits for anyone.
- When a diner takes their turn, they get nothing if they wait for someone. Otherwise they pick
  something up or start to eat.

**Deadlock**
- Each deadlock that's found is a circle of two or more stubborn diners, each reaching for something
  that they need and the next one holds. Every such circle is found.
- Until the table is changed or restarted, or someone snatches, that circle stays, and nobody in it
  eats. Only a deadlock is proved to last. A livelock or starvation may end by itself just after
  it's announced.

**Livelock**
- Each livelock that's found is a circle of two or more hungry diners, each a rival of the next.
  None of them is in any deadlock. At least one isn't stubborn, and has said "after you" three times
  running in this wait.
- A polite diner's count starts again when they stop being hungry, or someone eats with the utensil
  that they want next. It also does when they give way to a stubborn diner who's in a deadlock, or
  is stuck behind a deadlock or a meal, however long the line.
- Any other "after you" over a utensil that's taken adds one. Nothing else in a tick changes the
  count.
- A livelock is withdrawn as soon as someone comes, goes, snatches, or gets other manners or needs.
- A circle of polite diners is always found once each has a count of three, and is remembered as
  giving way to the next.

**Starvation**
- A diner is called starving just when they're hungry, have rivals, aren't named in a deadlock or a
  livelock, and have had three meals for each rival counted against them.
- A meal is counted against them just when a rival reaches its last bite during their present wait.
  The count starts again when they lose a rival, and no change to the table adds to it.

**The banner**
- The banner is given a notice, with that trouble's title, just when its trouble is found. The names
  take three lines at most.

**Snatching**
- An attempt to snatch succeeds just when the diner is stubborn, and waits for someone who isn't
  eating.
- The utensil that they were reaching for passes to them, from the diner that they waited for. No
  other utensil moves, no tick goes by, and no dice are rolled.
- Nothing else about any diner changes, except that the counts toward a livelock start again. So
  everyone keeps their manners, needs, meals, waits and count toward starvation, and carries on with
  what they were doing.
- A snatch ends the lesson or a replay's hint. An attempt that snatches nothing changes nothing.

**Lessons**
- For as long as a lesson is open, dinner runs at that lesson's pace.

**The comparison and its replays**
- A row has ten dinners. Each starts with no meals or waits counted, at the table and the pace that
  the row was given, and with the row's manners.
- A row has figures, and can be replayed, just when all ten have run for 1,000 ticks. Each figure is
  then worked out as "Comparing manners" says. A dinner counts toward a trouble just if the banner
  would have been given that notice at one of its ticks.
- The warning is called for just when a complete row has Fewest 0, and none of its dinners had any
  trouble.
- A replay is the first of the ten with the row's worst trouble, exactly as it stood ten ticks
  before that notice first appeared, or at tick 0 if there weren't ten. That includes its dice. With
  no trouble, it's the first dinner at tick 0.
- For as long as a replay keeps its hint, its trouble first appears at just the hint's tick.
- Opening the comparison leaves dinner and its dice as they were.

## What's only tested

`stet test --scripts` runs the tests. The arrows, the troubles that are found and the chart are
compared with simple models after every tick and every change of generated dinners, in which diners
come, go, snatch, and get other manners and needs. Nothing in this list is proved.

**Dinner**
- Everyone gets their turn, and follows their manners as the menu describes them. That includes
  which of the utensils that they lack they reach for next, and that a polite diner really puts
  everything down after "after you".
- The right forks are laid and cleared when someone comes or goes.
- Each lesson shows what it promises.

**The troubles**
- Each circle is named just once, starting from its earliest seat.
- Whom a polite diner gave way to is remembered from one retreat to the next.
- A livelock with a stubborn diner in it is found, and a livelock stays announced whatever goes on
  out of its way. Both are tried on a few chosen livelocks, beside generated tables.
- A livelock's notice, lingering or new, goes when a dancer backs off from a meal that has cut in.
  This is tried on one table of each kind.
- The count toward starvation survives a change that takes no rival away.

**The keys**
- A key makes the right change and no other, to the selected diner or the highlighted row. The
  proofs cover each change only by itself.
- `s` snatches while dinner is running or paused, but not in a dialog, and the screen follows at
  once.
- A lesson's title and hint go as soon as its table or its pace is changed.
- A replay's hint names the right trouble and tick, and goes with just the keys that should end it.

**The comparison**
- Its eight rows are given the present table and the right dice, and they're all completed.
- The dialog shows each figure in its own column, and shows the warning when it's called for.
- Dinner stands still while the comparison is open, and is unchanged when it's closed.
- The comparison of 300 diners takes 30 seconds at most, at either pace, and keys are answered
  within a second meanwhile. The scripts in slow/ time this, and are run by hand.

**The screen**
- Everyone in trouble is named whole in its notice or counted in "… and N more", and nobody else is.
  This is read back from generated banners of 80 to 160 columns.
- The rest of the screen is drawn rightly, including the diners' names and labels, both ends of each
  arrow, the chart and the hints.
- The keys of the first experiment and the first comparison give just what's shown above.
