# Notes

## Open questions
- SPEC.md defines deadlock, but not livelock or starvation. Both really mean "for ever", which a
  running dinner can't show, so they're announced after a few rounds and withdrawn if they end.

## Rules that must always hold
1. A utensil has at most one holder.
2. A meal counts only when the diner held everything required, from its first bite to its last.
3. Deadlock is announced only when there's a real circle of diners, each waiting for the next and
   unwilling to let go. Left alone, nobody in that circle ever eats again.
4. Every such circle is announced, and busy courtesy is never mistaken for one.
5. An arrow points from a diner to someone who's really in their way.
6. The chart shows each diner's true meals and longest wait, including a wait that hasn't ended.
