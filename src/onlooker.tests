// A model of the chart. It watches what the diners do, and reads none of their
// counters. It knows them by name, since seats shift when someone comes or goes.
import ./diner { Diner }
import ./evening { Step }

pub data Record {
  meals: Int = 0,
  // The length of each wait, ending with the present one.
  waits: List<Int> = [0],
}

pub type Onlooker { records: Map<Text, Record> }

pub fn Onlooker.new() -> Onlooker { Onlooker { records: Map() } }

pub fn Onlooker.record_of(self, diner: Diner) -> Record {
  copy @records.get(diner.name) else Record {}
}

pub fn Onlooker.watch(edit self, before: [Diner], step: Step, after: [Diner]) {
  match step {
    :tick => @watch_tick(before, after)
    :change(:restart) => @records.clear()
    :change(_) => @records.retain((name, _) => after.any(diner => diner.name == name))
  }
}

fn Onlooker.watch_tick(edit self, before: [Diner], after: [Diner]) {
  for seat, was in before {
    now = after[seat]
    edit record = @records.get_or_insert(was.name, Record {})
    match was.activity {
      :thinking(_) => {}
      :reaching | :yielding | :pausing(_) => record.waits[record.waits.size - 1] += 1
      :eating(_) => {
        had_everything = was.needs.all(utensil => was.held.has(utensil))
        if had_everything and now.activity is :thinking(_) { record.meals += 1 }
      }
    }

    if now.activity is :eating(_) and record.waits.last() != 0 { record.waits.push(0) }
  }
}
