import ./evening { AnyEvening }
import ./helpers { guest }
import ./seating
import ./utensil { fork }

test "a holder is the one found by going round, however the table changes" (evening: AnyEvening) {
  evening.play((_, _, diners) => {
    holders = Holders(diners)
    for utensil in seating.utensils(diners) {
      expect holders.find(diners, utensil) == diners.find_where(diner => diner.held.has(utensil))
    }
  })
}

test "utensils that share a slot are told apart" {
  var diners = [guest([1]), guest([5]), guest([9])]
  (diners[0].held, diners[1].held) = ([fork(1)], [fork(5)])
  holders = Holders(diners)
  expect holders.slots.count(slot => slot is not none) == 1
  expect [1, 5, 9].map(number => holders.find(diners, fork(number))) == [0, 1, none]
}
