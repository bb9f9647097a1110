// The lists of machines and of expenses.
import icons { Icon }
import ../parts/line_table { LineTable, Row }
import ../rules/purchases { Item, Purchase }
import ../store
import ../wording { date, dates, percent }
import ./purchase_forms { ExpenseForm, MachineForm }

pub view Machines() {
  var is_adding = false

  <header>
    <hgroup>
      <h1>"Machines"</h1>
      <p>"A machine's price is spread evenly over the days of its useful life."</p>
    </hgroup>
    <button class="primary" on.click={@is_adding = true}>
      <Icon name={icons.plus}/>"Add a machine"
    </button>
  </header>
  <LineTable
    screen={:machines}
    rows={rows_where(item => item is :machine(_))}
    empty="No machines yet. Add each one that the project used, even if it's shared."
  />
  if @is_adding {
    <MachineForm id={none} machine={none} on.close={@is_adding = false}/>
  }
}

pub view Expenses() {
  var is_adding = false

  <header>
    <hgroup>
      <h1>"Expenses"</h1>
      <p>"Materials, travel and subcontracting. One that runs on is spread over its days."</p>
    </hgroup>
    <button class="primary" on.click={@is_adding = true}>
      <Icon name={icons.plus}/>"Add an expense"
    </button>
  </header>
  <LineTable
    screen={:expenses}
    rows={rows_where(item => item is :expense(_))}
    empty="No expenses yet. Add each invoice or trip."
  />
  if @is_adding {
    <ExpenseForm id={none} expense={none} on.close={@is_adding = false}/>
  }
}

fn rows_where(test: fn(Item) -> Bool) -> List<Row> {
  store.current.purchases
    .filter(purchase => test(purchase.item))
    .filter_map(
      purchase => line_table.row(try store.drawn_up.line(purchase.id), describe(purchase))
    )
}

pub fn describe(purchase: Purchase) -> Text {
  (item, share) = (purchase.item, purchase.share_for(store.period.days))
  when = match item {
    :machine(machine) =>
      "{Int(machine.life).with_noun("month", "months")} from {date(machine.in_service)}"
    :expense(_) => "{item.category().label} · {dates(item.span())}"
  }

  if share == 100 { when } else { "{when} · {percent(share)} for this project" }
}
