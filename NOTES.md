# Notes

## Rules that must always hold
1. A utensil has at most one holder.
2. A meal counts only when the diner held everything required, from its first bite to its last.
3. Deadlock is announced only when there's a real circle of diners, each waiting for the next and
   unwilling to let go. Left alone, nobody in that circle ever eats again.
4. Every such circle is announced, and busy courtesy is never mistaken for one.
5. An arrow points from a diner to someone who's really in their way. A diner who's reaching has
   one to each of those who keep them from what they're reaching for.
6. The chart shows each diner's true meals and longest wait, including a wait that hasn't ended.
7. A livelock names only hungry diners, and none who's in a deadlock.
8. Only a hungry diner is called starving, and only once this wait has seen their present rivals
   reach the last bite of three times as many meals as there are rivals.
9. Everyone in a deadlock, a livelock or starvation is either named in its notice or counted in its
   "N more", and nobody else is.
10. Courtesy is never blamed for a wait that a meal or a deadlock is causing, except in the gap
    between that getting in a dancer's way and the dancer's next backing off. A livelock's notice
    can linger or first appear in that gap, so long as it goes when that dancer next backs off.
11. Every figure in a row of the comparison is true of its ten dinners, by the same rules as the
    chart and the banner.
12. A replay that's left alone is, tick for tick, the dinner that was counted. Its trouble first
    appears at just the tick that its hint gives.
13. Opening and closing the comparison changes nothing about dinner, including what its dice will do
    next.
14. A snatch moves just one utensil, from the diner that the snatcher's arrow pointed to. Everyone's
    manners and needs stay the same.
15. When `s` snatches nothing, dinner, the lesson and the hint are all unchanged.
16. The comparison has its warning just when a complete row has Fewest 0 and no trouble, whichever
    row is highlighted.

## Other rules

- In each tick, everything that's put down is put down before anything is picked up. A diner picks
  up one utensil in a tick, unless they take all or none, or ask the waiter.
- A wait is measured in ticks, from getting hungry to the first bite, and includes backing off.
- The waiter lets someone go out of turn if they need nothing that an earlier customer does, and has
  no say over diners with other manners.
- A stubborn diner can be part of a livelock, if polite ones keep picking up what they want.
- Backing off from a stubborn diner who's stuck behind a meal or a deadlock starts the count toward
  a livelock again, however long the line of stubborn diners is. A meal or a deadlock that isn't in
  a diner's way makes no difference to it.
- Someone who's stuck behind a circle isn't named as part of it. Someone who's in one isn't also
  called starving.
- A diner whose manners or needs change puts everything down. A meal that this cuts short doesn't
  count. After such a change, or when someone comes or goes, a livelock has to show itself again.
- Only a stubborn diner ("left first", "right first" or "by number") snatches, and only while they
  wait for someone who isn't eating. It takes no tick and no dice, whether dinner is running or
  paused. The holder keeps everything else and carries on, and the snatcher goes on at their turn in
  the next tick.
- A snatch leaves the chart and the counts toward starvation as they are, but a livelock has to show
  itself again. It ends the lesson or a replay's hint, as a change to the table does.
- A snatch can leave its holder with utensils out of their usual order. They then reach for the
  first that they lack, so even diners who all go by number can deadlock.
- When a diner loses a rival, because someone leaves or needs change, their starvation is counted
  afresh. A rival's meal counts toward it on reaching its last bite, even if it's then cut short.
- A newcomer sits on the selected diner's right, and copies their manners and appetite. They share a
  fork with each neighbour, and need any spoon or knife that everyone else needs. Someone who joins
  a lone diner needs just what that diner does.
- When a diner who shared a fork with each neighbour leaves, those two close the gap and share one.
  Otherwise nobody's needs change. The last diner can't leave.
- A new need goes on the right of a diner's others. Someone who needs nothing eats without waiting,
  and a utensil that nobody needs is cleared away.
- There's no limit on diners or utensils. In a crowd, labels shrink to initials, the chart scrolls,
  and utensils and arrows that have no room are left out of the picture.
- At 80 by 24, the chart's headings and the "↕ 234/238" beside them are whole and apart, up to 999
  diners at least.
- A notice of trouble wraps to three lines at most, under its first name, and never inside a name.
  If that isn't enough, it shows the names that fit and ends "… and N more", with "(K circles in
  all)" if there are several. The picture and the chart give up the room, and nothing else does.
- An arrow has the colour of the diner who waits. A utensil may cover some of it, but not its head.
- A lesson always starts with the same dice. A restart keeps rolling them, and clears the chart.
- A change to the table or its pace ends the lesson, so its title and hint go. Changing it back
  doesn't bring them back.
- Opening a lesson replaces the table, and nothing is saved.
- The comparison's rows are worked out from the top down, and afresh each time that it's opened.
  Those of a round table of 300 take about 30 seconds or less, at either pace, and keys are answered
  within a second meanwhile.
- A replay is of the first dinner that has its row's worst trouble: deadlock, else livelock, else
  starvation. It's paused ten ticks before that notice, but never before tick 0. A row with no
  trouble gives its first dinner, at tick 0.
- A replay's hint stays after its tick has passed. It goes with a change to the table or its pace, a
  snatch, a restart, a lesson or another replay. Giving diners the manners or needs that they
  already have isn't a change, so the hint stays, though it would end a lesson.
