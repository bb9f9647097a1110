// The grant's reporting periods, and the controls that divide and join them.
import time
import ../parts/period_bar { Standing }
import ../refusals
import ../rules/books { PeriodRefusal }
import ../store
import ../wording

pub view Divisions() {
  var chosen = ""
  live months = store.terms.first_day.year_month()
    .through(store.terms.last_day.year_month())
    .filter(month => not store.current.divisions.has(month))

  fn divide() {
    month = time.YearMonth.parse(@chosen) else return
    store.change(books => books.divide_after(month)) catch refusal {
      return refusals.show(refusals.of_period(refusal))
    }

    @chosen = ""
  }

  <ul class="list periods">
    for period in store.current.periods() key period.place {
      <li>
        <span>
          <strong>{wording.period_with_dates(period)}</strong> " " <Standing period={period}/>
        </span>
        if store.current.divisions.get(period.place) is some(month) {
          <button class="small" on.click={remove(month)}>
            "Remove the division after {wording.month(month)}"
          </button>
        }
      </li>
    }
  </ul>
  <form class="row" on.submit={divide()}>
    <label>
      "Divide the grant after"
      <select value={edit @chosen} required>
        <option value="">"Choose a month"</option>
        for month in @months key "{month}" {
          <option value="{month}">{wording.month(month)}</option>
        }
      </select>
    </label>
    <button>"Divide"</button>
  </form>
}

fn remove(month: time.YearMonth) {
  store.change(books => books.remove_division(month)) catch refusal {
    refusals.show(refusals.of_period(refusal))
  }
}
