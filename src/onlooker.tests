// A model of the chart and of starvation. It watches what the diners do, and reads none of their
// counters. It knows them by name, since seats shift when someone comes or goes.
import ./diner { Diner }
import ./evening { Step }

pub data Record {
  meals: Int = 0,
  // The length of each wait, ending with the present one.
  waits: List<Int> = [0],
  // During the present wait, the name of a rival for each time that one reached their last bite.
  overtaken_by: List<Text> = [],
  // How many of those came before they last lost a rival.
  forgiven: Int = 0,
}

pub type Onlooker { records: Map<Text, Record> }

pub fn Onlooker.new() -> Onlooker { Onlooker { records: Map() } }

pub fn Onlooker.record_of(self, diner: Diner) -> Record {
  copy @records.get(diner.name) else Record {}
}

pub fn rivals_of(diners: [Diner], diner: Diner) -> List<Diner> {
  needs = Set.of(diner.needs)
  diners.filter(other => other.name != diner.name and other.needs.any(need => needs.has(need)))
}

pub fn Onlooker.watch(edit self, before: [Diner], step: Step, after: [Diner]) {
  match step {
    :tick => @watch_tick(before, after)
    :change(:restart) => @records.clear()
    :change(_) => @watch_change(before, after)
  }
}

fn Onlooker.watch_change(edit self, before: [Diner], after: [Diner]) {
  @records.retain((name, _) => after.any(diner => diner.name == name))
  for was in before {
    now = after.first_where(diner => diner.name == was.name) else continue
    edit record = @records.get(was.name) else continue
    remaining = rivals_of(after, now).map(rival => copy rival.name)
    if rivals_of(before, was).any(rival => not remaining.has(rival.name)) {
      record.forgiven = record.overtaken_by.size
    }
  }
}

fn Onlooker.watch_tick(edit self, before: [Diner], after: [Diner]) {
  for seat, was in before {
    now = after[seat]
    edit record = @records.get_or_insert(was.name, Record {})
    match was.activity {
      :thinking(_) => {}
      :reaching | :yielding | :pausing(_) => record.waits[record.waits.size - 1] += 1
      :eating(_) => {
        had_everything = was.needs.all(utensil => was.held.has(utensil))
        if had_everything and now.activity is :thinking(_) { record.meals += 1 }
      }
    }

    if now.activity is :thinking(_) | :eating(_) {
      if record.waits.last() != 0 { record.waits.push(0) }
      record.overtaken_by.clear()
      record.forgiven = 0
    } else {
      for rival in rivals_of(after, now) {
        if rival.activity is :eating(1) { record.overtaken_by.push(rival.name) }
      }
    }
  }
}
