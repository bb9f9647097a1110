// Says which reporting period the screens show and how it stands, and chooses another.
import ../rules/periods { Period }
import ../rules/tally
import ../store
import ../wording { euros }

pub view PeriodBar() {
  if store.periods.size > 1 or store.is_submitted {
    <div class="row period-bar screen-only">
      <select
        aria-label="Reporting period"
        value={store.period.place}
        on.change={store.choose_period(value)}
      >
        for period in store.periods key period.place {
          <option value="{period.place}">{wording.period_with_dates(period)}</option>
        }
      </select>
      <Standing period={store.period}/>
    </div>
  }
}

pub view Standing(period: Period) {
  if period.place < store.current.submitted.size {
    <span class="badge success">"Submitted"</span>
  } else {
    <span class="badge">"Open"</span>
  }
}

// Lines can differ from what was submitted even though their total doesn't.
pub view Differences() {
  live sent = store.report.statement
  live differs =
    store.is_submitted and not tally.changes(@sent.entries(), store.drawn_up.entries()).is_empty()

  if @differs {
    <p class="alert warning differences" role="status">
      "These are today's books, whose claims differ from what was submitted. They come to {euros(store.drawn_up.total.claimed)} in this period, and {euros(@sent.total.claimed)} was submitted."
    </p>
  } else if not store.outstanding.is_empty() {
    <p class="alert warning differences" role="status">
      "In another period, today's books differ from what was submitted. The Overview lists the adjustments."
    </p>
  }
}
