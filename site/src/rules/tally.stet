// Adds up what's claimed for each line over several periods.
import ./names { Id }
import ./terms { Category }
import ./units { Euros, Hours }

// What's claimed for one record in one category, or a change to that. Only a member has hours.
pub data Entry { id: Id, category: Category, name: Text, hours: Hours, amount: Euros }

// The ways in which entries are added up.
pub type Measure =
  | everything
  | category(Category)
  | record(Id)
  | line(Id, Category)
  | hours(Id, Category)

// This is in cents, or in hundredths of an hour.
pub fn Entry.measured(self, measure: Measure) -> Int {
  match measure {
    :everything => @amount.units
    :category(category) if category == @category => @amount.units
    :record(id) if id == @id => @amount.units
    :line(id, category) if id == @id and category == @category => @amount.units
    :hours(id, category) if id == @id and category == @category => @hours.units
    else => 0
  }
}

pub spec fn total(entries: [Entry], measure: Measure) -> Int {
  entries.sum(entry => entry.measured(measure))
}

pub fn euros(entries: [Entry], measure: Measure) -> Euros {
  claim result.units == total(entries, measure)

  Euros.units(entries.sum(entry => entry.measured(measure)))
}

// Adds each entry to its line's sum, which takes its name.
pub fn add(edit sums: List<Entry>, entries: [Entry]) {
  claim every measure: Measure {
    total(sums, measure) == total(old sums, measure) + total(entries, measure)
  }

  for entry in entries {
    if sums.find_where(sum => sum.id == entry.id and sum.category == entry.category) is some(at) {
      sums[at] = Entry {
        ..entry,
        hours: sums[at].hours + entry.hours,
        amount: sums[at].amount + entry.amount,
      }
    } else {
      sums.push(entry)
    }
  }
}

// Returns what has to be added to each line of `was` to make `now`, leaving out those with no
// change.
pub fn changes(was: [Entry], now: [Entry]) -> List<Entry> {
  claim every measure: Measure {
    total(was, measure) + total(result, measure) == total(now, measure)
  }

  claim every change in result { change.amount != 0 or change.hours != 0 }

  var sums = List<Entry>()
  add(edit sums, was.map(entry => Entry { ..entry, hours: -entry.hours, amount: -entry.amount }))
  add(edit sums, now)
  sums.filter(sum => sum.amount != 0 or sum.hours != 0)
}
