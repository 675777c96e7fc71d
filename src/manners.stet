// The menu of rules that a diner can follow. dinner.stet acts on them.

// A stubborn diner never puts anything down until they have eaten.
pub table Manners | title: Str    | is_stubborn: Bool {
  wait            | "left first"  | true
  reversed        | "right first" | true
  ordered         | "by number"   | true
  back_off        | "backs off"   | false
  random_back_off | "rolls dice"  | false
  all_or_none     | "all or none" | false
  waiter          | "asks waiter" | false
}
