// The form that adds or renames another grant.
import calls { Edit }
import editing { Draft }
import form_state
import ../refusals
import ../rules/books { OtherGrant }
import ../rules/names { Id, Name }
import ../store
import ./forms { FormButtons, FormDialog }

data Naming { name: Name }

// `on.saved` has the grant's id.
pub view GrantForm(grant: OtherGrant?, on.saved: Id, on.close) {
  var draft = Draft.of(grant.map(known => Naming { name: known.name }))
  var problem: Text? = none

  fn save(change: Edit<Naming?>) {
    (id, some(naming)) = (grant?.id, form_state.typed(change)) else return
    saved = store.change(books => books.save_grant(id, naming.name)) catch refusal {
      @problem = refusals.of_record(refusal)
      return
    }

    on.saved(saved)
    on.close()
  }

  <FormDialog
    title={if grant is none { "Add another grant" } else { "Rename grant" }}
    on.close={on.close()}
  >
    <form edits={edit @draft} key={grant?.id else 0} on.submit={save(form)}>
      <label>"Name" <input value={edit @draft.name} required/></label>
      <FormButtons problem={@problem} on.cancel={on.close()}/>
    </form>
  </FormDialog>
}
