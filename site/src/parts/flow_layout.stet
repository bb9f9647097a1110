// Lays out the diagram in which each category's costs flow to what became of them. All lengths are
// in pixels, down from its top.
import ../rules/outcome { Fate }
import ../rules/statement { Statement }
import ../rules/terms { Category }
import ../rules/units { Euros }

const whole_height = 300.0  // All the bars on one side come to this.
const label_height = 42.0
const gap = 6.0

pub data Bar<T> { label: T, amount: Euros, top: F64, height: F64 }
pub data Ribbon { category: Category, fate: Fate, amount: Euros, from: F64, to: F64, height: F64 }

pub data Layout {
  sources: List<Bar<Category>>,
  ends: List<Bar<Fate>>,
  ribbons: List<Ribbon>,
  height: F64,
}

pub fn lay_out(statement: Statement) -> Layout {
  total = statement.total
  sections = statement.sections.filter(section => section.total.entered > 0)
  categories = sections.map(section => (section.category, section.total.entered))
  fates = total.parts()
  scale = whole_height / max(F64(total.entered), 0.01)
  height = max(room_for(categories, scale), room_for(fates, scale))
  sources = stack(categories, scale, height)
  ends = stack(fates, scale, height)

  var ribbons = List<Ribbon>(), arrivals = ends.map(end => end.top)
  for i, section in sections {
    var from = sources[i].top
    for j, end in ends {
      amount = section.total.part(end.label)
      if amount == 0 { continue }
      thickness = F64(amount) * scale
      ribbons.push(Ribbon {
        category: section.category,
        fate: end.label,
        amount,
        from,
        to: arrivals[j],
        height: thickness,
      })

      from += thickness
      arrivals[j] += thickness
    }
  }

  Layout { sources, ends, ribbons, height }
}

// However thin a bar is, it gets room for its label.
fn slot_for(amount: Euros, scale: F64) -> F64 { max(F64(amount) * scale, label_height) + gap }

fn room_for<T>(amounts: [(T, Euros)], scale: F64) -> F64 {
  amounts.sum(((_, amount)) => slot_for(amount, scale))
}

// Spreads the bars evenly down the diagram, each in the middle of its slot.
fn stack<T: Copy + Owned>(amounts: [(T, Euros)], scale: F64, height: F64) -> List<Bar<T>> {
  spare = (height - room_for(amounts, scale)) / F64(max(amounts.size, 1))
  var bars = List<Bar<T>>(), top = 0.0
  for (label, amount) in amounts {
    slot = slot_for(amount, scale) + spare
    thickness = F64(amount) * scale
    bars.push(Bar { label, amount, top: top + (slot - thickness) / 2, height: thickness })
    top += slot
  }

  bars
}
