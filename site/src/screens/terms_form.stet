// The form for the grant's details and its funder's figures.
import calls { Edit }
import editing { Draft }
import form_state
import ../parts/forms { FormButtons, FormDialog }
import ../refusals
import ../rules/terms { Category, Limit, Terms }
import ../store

pub view TermsForm(on.close) {
  var draft = Draft.of(store.terms)
  var problem: Text? = none

  fn save(change: Edit<Terms>) {
    entered = form_state.typed(change)
    store.change(books => books.set_terms(entered)) catch refusal {
      @problem = refusals.of_period(refusal)
      return
    }

    on.close()
  }

  <FormDialog title="The grant and its terms" class="roomy" on.close={on.close()}>
    <form edits={edit @draft} key="terms" on.submit={save(form)}>
      <div class="pair">
        <label>"Cooperative" <input value={edit @draft.cooperative} required/></label>
        <label>"Project" <input value={edit @draft.project} required/></label>
        <label>"Funder" <input value={edit @draft.funder}/></label>
        <label>"Reference" <input value={edit @draft.reference}/></label>
        <label>
          "First day of the period" <input type="date" value={edit @draft.first_day} required/>
        </label>
        <label>
          "Last day of the period" <input type="date" value={edit @draft.last_day} required/>
        </label>
        <label>
          "Funding rate in %" <input inputmode="decimal" value={edit @draft.funding_rate} required/>
        </label>
        <label>
          "Hourly ceiling in €"
          <input inputmode="decimal" placeholder="None" value={edit @draft.hourly_ceiling}/>
        </label>
      </div>
      if store.periods.size > 1 {
        <small class="muted">
          "The dates and limits here are the whole grant's, and not one reporting period's."
        </small>
      }
      <div class="limit-fields">
        <b>"Limits"</b>
        <small>"Budget in €"</small>
        <small>"% of personnel"</small>
        <span>"Personnel"</span>
        <div>
          <input
            aria-label="Personnel budget"
            inputmode="decimal"
            placeholder="None"
            value={edit @draft.personnel_budget}
          />
        </div>
        <span></span>
        <LimitFields category={:equipment} limit={edit @draft.equipment}/>
        <LimitFields category={:materials} limit={edit @draft.materials}/>
        <LimitFields category={:travel} limit={edit @draft.travel}/>
        <LimitFields category={:subcontracting} limit={edit @draft.subcontracting}/>
      </div>
      <FormButtons problem={@problem} on.cancel={on.close()}/>
    </form>
  </FormDialog>
}

view LimitFields(category: Category, edit limit: Draft<Limit>) {
  <span>{category.label}</span>
  <div>
    <input
      aria-label="{category.label} budget"
      inputmode="decimal"
      placeholder="None"
      value={edit @limit.budget}
    />
  </div>
  <div>
    <input
      aria-label="{category.label} as % of personnel"
      inputmode="decimal"
      placeholder="None"
      value={edit @limit.share_of_personnel}
    />
  </div>
}
