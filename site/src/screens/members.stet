// The list of members, and the form that adds or changes one.
import calls { Edit }
import editing { Draft }
import form_state
import icons { Icon }
import router
import ../address
import ../parts/forms { FormButtons, FormDialog }
import ../parts/line_table { LineTable, Row }
import ../refusals
import ../rules/members { Member, Person }
import ../rules/names { Id }
import ../store
import ../wording { euros, hours }

pub view Members() {
  var is_adding = false

  <header>
    <hgroup>
      <h1>"Members"</h1>
      <p>"Open a member to enter their pay, absences and hours."</p>
    </hgroup>
    <button class="primary" on.click={@is_adding = true}>
      <Icon name={icons.plus}/>"Add a member"
    </button>
  </header>
  <LineTable
    screen={:members}
    rows={store.current.members.filter_map(row_for)}
    empty="Nobody is here yet. Add each member who worked on the project."
  />
  if @is_adding {
    <MemberForm id={none} person={none} on.close={@is_adding = false}/>
  }
}

fn row_for(member: Member) -> Row? {
  working = store.working_for(member)
  details = [member.person.role, "{hours(working.hours.claimable)} at {euros(working.rate)}"]
  line_table.row(
    try store.drawn_up.line(member.id),
    details.filter(it => not it.is_blank()).join(" · "),
  )
}

pub view MemberForm(id: Id?, person: Person?, on.close) {
  var draft = Draft.of(person)
  var problem: Text? = none

  fn save(change: Edit<Person?>) {
    (known, some(entered)) = (id, form_state.typed(change)) else return
    saved = store.change(books => books.save_member(known, entered)) catch refusal {
      @problem = refusals.of_record(refusal)
      return
    }

    on.close()
    if id is none { router.push(address.of_record(:members, saved)) }
  }

  <FormDialog title={if id is none { "Add a member" } else { "Edit member" }} on.close={on.close()}>
    <form edits={edit @draft} key={id else 0} on.submit={save(form)}>
      <label>"Name" <input value={edit @draft.name} required/></label>
      <label>"Role in the project" <input value={edit @draft.role}/></label>
      <label>
        "Contract hours a year"
        <input
          inputmode="decimal"
          aria-describedby="contract-hint"
          value={edit @draft.contract_hours}
        />
      </label>
      <small id="contract-hint" class="muted">
        "Optional, and for the whole grant. If this is blank, pay is divided by the hours worked."
      </small>
      <FormButtons problem={@problem} on.cancel={on.close()}/>
    </form>
  </FormDialog>
}
