// The button that marks the period as submitted, or reopens it.
import icons { Icon }
import widgets/dialog
import widgets/toasts
import ../refusals
import ../rules/periods { Period }
import ../store
import ../wording

pub view SubmitButton() {
  if not store.is_submitted {
    <button on.click={submit(copy store.period)}>
      <Icon name={icons.lock}/>"Mark as submitted"
    </button>
  } else if store.period.place == store.current.submitted.size - 1 {
    <button on.click={reopen()}><Icon name={icons.lock_open}/>"Reopen this period"</button>
  }
}

fn submit(period: Period) {
  store.change(books => books.submit(period.days)) catch refusal {
    return refusals.show(refusals.of_period(refusal))
  }

  store.choose_period(period.place)  // Otherwise the next period would take its place.
  if not store.is_unsaved {
    toasts.show("These pages and their CSV files are now kept as they are.")
  }
}

action reopen() {
  skip if running

  kept = copy (store.current.submitted.last() else return)
  is_agreed = await dialog.confirm(
    "Reopen {wording.dates(kept.report.statement.period.days)}?",
    detail: "The statement, declarations and CSV files that were submitted are dropped, and the period follows today's books again.",
    accept: "Reopen",
    is_destructive: true,
  )
  if not is_agreed { return }

  store.change(books => books.reopen(kept)) catch refusal {
    refusals.show(refusals.of_period(refusal))
  }
}
