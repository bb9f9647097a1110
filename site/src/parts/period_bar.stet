// Says which reporting period the screens show, and chooses another.
import ../store
import ../wording

pub view PeriodBar() {
  if store.periods.size > 1 {
    <div class="row period-bar screen-only">
      <select
        aria-label="Reporting period"
        value={store.period.place}
        on.change={store.choose_period(value)}
      >
        for period in store.periods key period.place {
          <option value="{period.place}">{wording.period_with_dates(period)}</option>
        }
      </select>
    </div>
  }
}
