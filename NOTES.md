# Notes

## Rules that must always hold
1. A utensil has at most one holder.
2. A meal counts only when the diner held everything required, from its first bite to its last.
3. Deadlock is announced for every real circle of diners, each waiting for the next and unwilling to
   let go, and for nothing else, such as busy courtesy. Left alone, nobody in it ever eats again.
4. An arrow points from a diner to someone who's really in their way. A diner who's reaching has
   one to each of those who keep them from what they're reaching for.
5. The chart shows each diner's true meals and longest wait, including a wait that hasn't ended.
6. A livelock names only hungry diners, and none who's in a deadlock. Courtesy is never blamed for a
   wait that a meal or a deadlock is causing, except in the gap between that getting in a dancer's
   way and the dancer's next backing off. The notice can linger or first appear in that gap, so long
   as it goes when that dancer next backs off.
7. Only a hungry diner is called starving, and only once this wait has seen their present rivals
   reach the last bite of three times as many meals as there are rivals.
8. Everyone in a deadlock, a livelock or starvation is either named in its notice or counted in its
   "N more", and nobody else is.
9. A snatch moves just one utensil, from the diner that the snatcher's arrow pointed to, and changes
   nobody's manners or needs. When `s` snatches nothing, dinner, the lesson and the hint are all
   unchanged.
10. Every figure in a row of the comparison is true of its ten dinners, by the same rules as the
    chart and the banner.
11. The comparison has its warning just when a complete row has Fewest 0 and no trouble, whichever
    row is highlighted.
12. Opening and closing the comparison changes nothing about dinner, including what its dice will do
    next.
13. A replay that's left alone is, tick for tick, the dinner that was counted. Its trouble first
    appears at just the tick that its hint gives.

## Other rules

**Dinner and its troubles**
- In each tick, everything that's put down is put down before anything is picked up. A stubborn or
  polite diner picks up one utensil in a tick.
- The waiter lets someone go out of turn if they need nothing that an earlier customer does, and has
  no say over diners with other manners.
- A stubborn diner can be part of a livelock, if polite ones keep picking up what they want.
- Someone who's stuck behind a circle isn't named as part of it.

**Changing the table**
- A diner whose manners or needs change puts everything down. A meal that this cuts short doesn't
  count on the chart, but still counts toward a rival's starvation if it had reached its last bite.
- A newcomer sits on the selected diner's right, and copies their manners and appetite. They share a
  fork with each neighbour, and need any spoon or knife that everyone else needs. Someone who joins
  a lone diner needs just what that diner does.
- When a diner who shared a fork with each neighbour leaves, those two close the gap and share one.
  Otherwise nobody's needs change. The last diner can't leave.
- A new need goes on the right of a diner's others. Someone who needs nothing eats without waiting,
  and a utensil that nobody needs is cleared away.

**Lessons, the comparison and replays**
- Opening a lesson replaces the table, and nothing is saved.
- A lesson always starts with the same dice. A restart keeps the lesson, but keeps rolling them.
- Changing the table or its pace back doesn't bring back a lesson's title and hint.
- The comparison's rows are worked out from the top down, and afresh each time that it's opened.
- A replay's hint stays after its tick has passed. It goes with a change to the table or its pace, a
  restart, a lesson or another replay.
- Giving diners the manners or needs that they already have ends a lesson, but not a replay's hint.

**The screen**
- There's no limit on diners or utensils. In a crowd, labels shrink to initials, the chart scrolls,
  and utensils and arrows that have no room are left out of the picture.
- At 80 by 24, the chart's headings and the "↕ 234/238" beside them are whole and apart, up to 999
  diners at least.
- A notice of trouble wraps under its first name, and never inside a name. If three lines aren't
  enough, it shows the names that fit and ends "… and N more", with "(K circles in all)" if there
  are several. The picture and the chart give up the room, and nothing else does.
- An arrow has the colour of the diner who waits. A utensil may cover some of it, but not its head.
