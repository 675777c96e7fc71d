import ./helpers { AnyTable, all_is_well, dancing_pair, frozen_pair, in_lockstep }
import ./lessons { Lesson }
import ./manners { Manners }
import ./player { Player }

fn Trial.onset_ticks(self) -> List<Int?> { Trouble.all.map(trouble => @onset(trouble)?.tick) }

test "a trial ends at tick 1,000, whatever the size of its steps" {
  var trial = Trial(Lesson.bad_luck.dinner())
  step = each(1, 333, 5000)
  while not trial.is_over() { trial.run(step) }
  expect trial.dinner.ticks == 1000 and trial.onset_ticks() == [392, none, none]
}

test "a notice that's later withdrawn counts" {
  var trial = Trial(Lesson.dice.dinner())
  trial.run(73)
  while not trial.is_over() and Verdict(trial.dinner.diners) != all_is_well { trial.run(1) }
  expect not trial.is_over() and trial.onset_ticks() == [none, none, 73]
}

test "a deadlock doesn't hide the trouble that comes after it" {
  var trial = Trial(in_lockstep(frozen_pair() + dancing_pair(first: 3)))
  trial.run(20)
  expect trial.onset_ticks() == [3, 12, none]
}

test "a trouble's onset is the step at which a student first sees its notice" (
  drawn: AnyTable,
  everyone: Manners?,
) {
  var trial = Trial(drawn.dinner(everyone)), player = Player.at_table(drawn.dinner(everyone), " ")
  var screens: List<Text> = [player.frame.text()]
  for _ in 0..50 {
    player.press(".")
    screens.push(player.frame.text())
  }

  trial.run(50)
  for index, title in ["DEADLOCK", "LIVELOCK", "STARVATION"] {
    expect trial.onset_ticks()[index] == screens.find_where(screen => screen.contains(title))
  }
}
