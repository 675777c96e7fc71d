# Table Manners for Philosophers

Teach a table of diners different rules for sharing forks, and watch deadlock, endless politeness
and starvation appear while dinner runs. Arrows show who waits for whom, a banner names what has
gone wrong, and a chart shows each diner's meals and longest wait.

    stet build
    tmp/main

It wants a UTF-8 terminal of 80 by 24 or more. That size has room to draw about twenty diners.

| Key | What it does |
|-|-|
| `1` to `8` | Open a lesson. The first three show deadlock, livelock and starvation. |
| arrows | Select a diner. |
| `m` | Teach them, or everyone, one of seven kinds of manners. |
| `u` | Lay out forks, spoons and knives, and choose who needs each. |
| `g` | Change how greedy they are. |
| `a`, `x` | Add a diner beside them, or remove them. |
| space, `.`, `+`, `-` | Pause, take one step, go faster or go slower. |
| `p` | Switch between lockstep and a natural, uneven pace. |
| `r` | Restart dinner at this table. |
| `?`, `q` | Get help, or quit. |

To begin, watch the first table freeze. Then press `m`, choose "backs off" and press Enter: one
polite diner thaws the circle. Now press `m`, `e` and `r` to make everyone that polite and start
again, and nobody eats at all.

## What's proved

These hold at any table, with any manners, and through any change made during dinner.

- A utensil has at most one holder.
- Whoever is eating holds everything they need, so two who need the same utensil never eat at once.
- A diner's meals go up by one just when they finish eating. Changing the table never adds a meal.
- Each deadlock that's found is a circle of two or more diners, each reaching for something that
  they need and the next one holds, with manners that never let go. Until the table is changed or
  restarted, that circle stays, and nobody in it eats.
- A circle that's reported as a livelock is never a deadlock.
- Anyone that a diner is said to wait for holds something they need, or is asking the waiter for
  it too and has been hungry at least as long.

## What's only tested

- That every deadlock is found, and that every blocked diner gets an arrow.
- When livelock and starvation are announced.
- The longest waits, which are compared with an onlooker's count.
- That each kind of manners does what the menu says, and each lesson shows what it promises.
- The keys, and all the drawing, including the banner, the arrows and the chart.

Positions in lists and overflow of numbers are checked at run time wherever they aren't proved safe.
