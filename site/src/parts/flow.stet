// Draws each category's costs flowing to what became of them.
import ../address
import ../rules/outcome { Fate }
import ../rules/statement { Statement }
import ../rules/terms { Category }
import ../wording { euros }
import ./fates { color_of, label_of }
import ./flow_layout { Bar, Ribbon }

type Pointed = nothing | source(Category) | end(Fate)

pub view Flow(statement: Statement) {
  var pointed = Pointed.nothing
  live layout = flow_layout.lay_out(statement)

  <div class="flow-diagram" style.height="{@layout.height}px" on.pointerleave={@pointed = :nothing}>
    <ul class="sources" aria-label="Costs entered">
      for bar in @layout.sources key bar.label.name {
        <Node bar={bar} on.pointerenter={@pointed = :source(bar.label)}>
          <div>"{bar.label.label} " <b>{euros(bar.amount)}</b></div>
        </Node>
      }
    </ul>
    <svg
      viewBox="0 0 100 {@layout.height}"
      preserveAspectRatio="none"
      aria-hidden="true"
      on.pointerenter={@pointed = :nothing}
    >
      for ribbon in @layout.ribbons key "{ribbon.category.name} {color_of(ribbon.fate)}" {
        <path
          d={outline(ribbon)}
          data-fate={color_of(ribbon.fate)}
          class.faded={not is_lit(ribbon, @pointed)}
        >
          <title>"{ribbon.category.label}, {label_of(ribbon.fate)}: {euros(ribbon.amount)}"</title>
        </path>
      }
    </svg>
    <ul class="ends" aria-label="What became of them">
      for bar in @layout.ends key color_of(bar.label) {
        <Node
          bar={bar}
          data-fate={color_of(bar.label)}
          on.pointerenter={@pointed = :end(bar.label)}
        >
          <a href={address.of_fate(bar.label)}>
            "{label_of(bar.label)} " <b>{euros(bar.amount)}</b>
          </a>
        </Node>
      }
    </ul>
  </div>
}

view Node<T: Copy + Owned>(bar: Bar<T>, children: view(), ...li) {
  <li style.top="{bar.top}px" style.height="{bar.height}px" ...>children()</li>
}

fn is_lit(ribbon: Ribbon, pointed: Pointed) -> Bool {
  match pointed {
    :nothing => true
    :source(category) => ribbon.category == category
    :end(fate) => ribbon.fate == fate
  }
}

fn outline(ribbon: Ribbon) -> Text {
  (from, to) = (ribbon.from.to_fixed(2), ribbon.to.to_fixed(2))
  (from_end, to_end) =
    ((ribbon.from + ribbon.height).to_fixed(2), (ribbon.to + ribbon.height).to_fixed(2))
  "M0 {from}C50 {from} 50 {to} 100 {to}V{to_end}C50 {to_end} 50 {from_end} 0 {from_end}Z"
}
