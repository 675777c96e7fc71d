// The menu of rules that a diner can follow. dinner.stet acts on them.

// A stubborn diner never puts anything down until they have eaten.
pub table Manners | is_stubborn: Bool {
  wait            | true
  reversed        | true
  ordered         | true
  back_off        | false
  random_back_off | false
  all_or_none     | false
  waiter          | false
}
