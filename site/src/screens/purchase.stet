// One machine or expense, and how its price comes to a claim.
import ../address
import ../parts/period_share { ShareField }
import ../parts/records { Breakdown, RecordHeader }
import ../rules/purchases { Purchase }
import ../rules/spreading
import ../store
import ../wording { euros, percent }
import ./charges { Charges }
import ./purchase_forms { ExpenseForm, MachineForm }
import ./purchases as lists { describe }

pub view PurchaseScreen(purchase: Purchase) {
  var is_editing = false
  (id, item) = (purchase.id, purchase.item)
  line = store.drawn_up.line(id) else return
  working = spreading.work_out(purchase, store.period, line.earlier)

  <RecordHeader
    list={address.screen_for(item.category())}
    id={id}
    name={item.name()}
    detail={describe(purchase)}
    on.edit={@is_editing = true}
  />
  <dl class="stats">
    <div>
      <dt>"Cost in the period"</dt>
      <dd>{euros(working.cost_in_period)}</dd>
      <dd>
        "{euros(item.price())} × {working.days_in_period.with_commas()} of {working.days.with_noun("day", "days")}"
      </dd>
    </div>
    <div>
      <dt>"This project's share"</dt>
      <dd>{euros(working.wanted)}</dd>
      <dd>"{percent(purchase.share_for(store.period.days))} of that"</dd>
    </div>
    <div>
      <dt>"Claimed"</dt>
      <dd>{euros(line.outcome.claimed)}</dd>
      <dd>"After other grants and limits"</dd>
    </div>
  </dl>

  // If the period's dates move, what was being typed for the old ones is dropped.
  <ShareField key={wording.dates(store.period.days)} purchase={purchase} period={store.period}/>
  <Charges purchase={purchase}/>
  <Breakdown line={line} entered_as="Price"/>
  if @is_editing {
    match item {
      :machine(machine) => <MachineForm id={id} machine={machine} on.close={@is_editing = false}/>
      :expense(expense) => <ExpenseForm id={id} expense={expense} on.close={@is_editing = false}/>
    }
  }
}
