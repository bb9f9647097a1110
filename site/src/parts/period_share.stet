// The field for a machine's own share in one reporting period.
import ../checks
import ../refusals
import ../rules/periods { Period }
import ../rules/purchases { Purchase }
import ../rules/units { Percent }
import ../store
import ../wording { dates, percent }

pub view ShareField(purchase: Purchase, period: Period) {
  live saved = purchase.own_share(period.days)
  live lapse = checks.lapse_in(purchase, period)

  fn enter(share: Percent?) {
    (id, days) = (purchase.id, period.days)
    store.change(books => books.set_share(id, days, share)) catch refusal {
      refusals.show(refusals.of_record(refusal))
    }
  }

  // Only a machine has shares of its own, and an undivided grant usually needs none. But divisions
  // and dates can change. Such a grant may then have a share that counts, which has to be seen and
  // cleared here, or one that has lapsed, whose notice is ended by entering a share here.
  if purchase.item is :machine(_)
      and (not period.is_whole_grant() or @saved is not none or @lapse is not none) {
    <div class="period-share">
      <label>
        "Share for {dates(period.days)} in %"
        <input
          inputmode="decimal"
          aria-describedby="share-hint share-lapse"
          value={@saved}
          on.change={enter(value)}
        />
      </label>
      <small id="share-hint" class="muted">
        "If this is blank, the period has the machine's {percent(purchase.item.share())}."
      </small>
      if @lapse is some(summary) { <p id="share-lapse" class="alert warning">"{summary}."</p> }
    </div>
  }
}
