import ./evening { AnyEvening }

test "each diner's label agrees with the banner and the arrows" (evening: AnyEvening) {
  evening.play((_, _, diners) => {
    verdict = Verdict(diners)
    for seat, mood in moods(diners, verdict) {
      expect (mood is :frozen) == verdict.deadlocks.any(circle => circle.has(seat))
      expect (mood is :starving) == verdict.starving.has(seat)
      expect (mood is :eating) == diners[seat].is_eating()
      if mood is :reaching | :waiting {
        expect (mood is :reaching) == waiting.blockers(diners, seat).is_empty()
      }
    }
  })
}
