// The forms that add or change a machine or an expense.
import calls { Edit }
import editing { Draft }
import form_state
import router
import ../address
import ../parts/forms { FormButtons, FormDialog }
import ../refusals
import ../rules/books { Refusal }
import ../rules/names { Id }
import ../rules/purchases { Expense, Item, Kind, Machine, Overcharged }
import ../store

pub view MachineForm(id: Id?, machine: Machine?, on.close) {
  var draft = Draft.of(machine)
  var problem: Text? = none

  fn submit(change: Edit<Machine?>) {
    @problem = save(id, :machine(form_state.typed(change) else return))
    if @problem is none { on.close() }
  }

  <FormDialog
    title={if id is none { "Add a machine" } else { "Edit machine" }}
    on.close={on.close()}
  >
    <form edits={edit @draft} key={id else 0} on.submit={submit(form)}>
      <label>"Name" <input value={edit @draft.name} required/></label>
      <div class="pair">
        <label>"Price in €" <input inputmode="decimal" value={edit @draft.price} required/></label>
        <label>
          "In service from" <input type="date" value={edit @draft.in_service} required/>
        </label>
        <label>
          "Useful life in months" <input inputmode="numeric" value={edit @draft.life} required/>
        </label>
        <label>
          "This project's share in %"
          <input inputmode="decimal" value={edit @draft.share} required/>
        </label>
      </div>
      <small class="muted">"The share is of the machine's use during the grant period."</small>
      <FormButtons problem={@problem} on.cancel={on.close()}/>
    </form>
  </FormDialog>
}

pub view ExpenseForm(id: Id?, expense: Expense?, on.close) {
  var draft = Draft.of(expense)
  var problem: Text? = none

  fn submit(change: Edit<Expense?>) {
    @problem = save(id, :expense(form_state.typed(change) else return))
    if @problem is none { on.close() }
  }

  <FormDialog
    title={if id is none { "Add an expense" } else { "Edit expense" }}
    on.close={on.close()}
  >
    <form edits={edit @draft} key={id else 0} on.submit={submit(form)}>
      <label>"Name" <input value={edit @draft.name} required/></label>
      <label>
        "Category"
        <select value={edit @draft.kind} required>
          <option value="">"Choose one"</option>
          for kind in Kind.all {
            <option value={kind.name}>{kind.category().label}</option>
          }
        </select>
      </label>
      <div class="pair">
        <label>"Price in €" <input inputmode="decimal" value={edit @draft.price} required/></label>
        <label>
          "This project's share in %"
          <input inputmode="decimal" value={edit @draft.share} required/>
        </label>
        <label>"Date" <input type="date" value={edit @draft.first_day} required/></label>
        <label>"Last day, if it ran on" <input type="date" value={edit @draft.last_day}/></label>
      </div>
      <FormButtons problem={@problem} on.cancel={on.close()}/>
    </form>
  </FormDialog>
}

// Returns why the purchase wasn't saved, if it wasn't. One that's new is opened.
fn save(id: Id?, item: Item) -> Text? {
  saved = store.change(books => books.save_purchase(id, item)) catch e {
    return match e {
      Refusal(refusal) => refusals.of_record(refusal)
      Overcharged(excess) => refusals.of_charges(excess)
    }
  }

  if id is none { router.push(address.of_line(item.category(), saved)) }
  none
}
