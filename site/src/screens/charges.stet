// What other grants have been charged for a purchase, set against its days and the grant period.
import calls { Edit }
import editing { Draft }
import form_state
import icons { Icon }
import ../address
import ../parts/forms { FormButtons, FormDialog }
import ../parts/timeline { Timeline, TimelineRow }
import ../refusals
import ../rules/books { Refusal }
import ../rules/names { Id }
import ../rules/purchases { Charge, Overcharged, Purchase }
import ../store
import ../wording { euros }

type Form = closed | adding | changing(Charge)

pub view Charges(purchase: Purchase) {
  var open = Form.closed
  live period_days = store.period.days
  live life = purchase.item.span()
  live scale =
    timeline.scale_for(store.period.grant, purchase.charges.map(charge => charge.span()) + [@life])

  <section>
    <header>
      <h2>"Dates and other grants"</h2>
      if store.current.other_grants.is_empty() {
        <a href={address.of(:other_grants)}>"Add another grant, to record its charges"</a>
      } else {
        <button on.click={@open = :adding}><Icon name={icons.plus}/>"Record a charge"</button>
      }
    </header>
    <Timeline scale={@scale}>
      <TimelineRow
        label={if purchase.item is :machine(_) { "Useful life" } else { "The expense" }}
        span={@life}
        color="outside_period"
        scale={@scale}
        period_days={@period_days}
      >
        {euros(purchase.item.price())}
      </TimelineRow>
      if store.periods.size > 1 {
        <TimelineRow
          label="Grant period"
          span={store.period.grant}
          color="other_period"
          scale={@scale}
          period_days={@period_days}
        />
      }
      <TimelineRow
        label={
          if store.periods.size > 1 { wording.period_name(store.period) } else { "Grant period" }
        }
        span={@period_days}
        color="claimed"
        scale={@scale}
        period_days={@period_days}
      />
      for i, charge in purchase.charges key i {
        name = store.current.grant_name(charge.grant)
        <TimelineRow
          label="Charged to {name}"
          span={charge.span()}
          color="other_grants"
          scale={@scale}
          period_days={@period_days}
        >
          {euros(charge.amount)}
          <button
            class="ghost icon"
            aria-label="Edit the charge of {euros(charge.amount)} to {name}"
            on.click={@open = :changing(charge)}
          >
            <Icon name={icons.pencil}/>
          </button>
        </TimelineRow>
      }
    </Timeline>
  </section>
  match @open {
    :closed => {}
    :adding => <ChargeForm purchase={purchase.id} charge={none} on.close={@open = :closed}/>
    :changing(charge) => <ChargeForm
      purchase={purchase.id}
      charge={charge}
      on.close={@open = :closed}
    />
  }
}

view ChargeForm(purchase: Id, charge: Charge?, on.close) {
  var draft = Draft.of(charge)
  var problem: Text? = none

  fn save(replacement: Charge?) {
    (id, before) = (purchase, copy charge)
    store.change(books => books.replace_charge(id, before, replacement)) catch e {
      @problem = match e {
        Refusal(refusal) => refusals.of_record(refusal)
        Overcharged(excess) => refusals.of_charges(excess)
      }

      return
    }

    on.close()
  }

  fn submit(change: Edit<Charge?>) { save(form_state.typed(change)) }

  <FormDialog title="A charge to another grant" on.close={on.close()}>
    <form edits={edit @draft} key={purchase} on.submit={submit(form)}>
      <div class="pair">
        <label>
          "Grant"
          <select value={edit @draft.grant} required>
            <option value="">"Choose one"</option>
            for grant in store.current.other_grants {
              <option value="{grant.id}">{grant.name}</option>
            }
          </select>
        </label>
        <label>
          "Amount in €" <input inputmode="decimal" value={edit @draft.amount} required/>
        </label>
        <label>
          "First day covered" <input type="date" value={edit @draft.first_day} required/>
        </label>
        <label>"Last day covered" <input type="date" value={edit @draft.last_day} required/></label>
      </div>
      <small class="muted">
        "Enter the cost that the grant was charged, before its own funding rate."
      </small>
      <FormButtons problem={@problem} on.cancel={on.close()}>
        if charge is not none {
          <button type="button" class="ghost" on.click={save(none)}>"Remove this charge"</button>
        }
      </FormButtons>
    </form>
  </FormDialog>
}
