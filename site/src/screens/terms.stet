// The funder's terms, written out as the clauses that the page applies.
import icons { Icon }
import ../rules/terms as rules { Category, Limit }
import ../store
import ../wording { dates, euros, percent }
import ./divisions { Divisions }
import ./terms_form { TermsForm }

pub view Terms() {
  var is_editing = false
  live terms = store.terms

  <header>
    <hgroup>
      <h1>"Terms"</h1>
      <p>
        "The clauses are a sample, and belong to no real funder. The figures are yours to change."
      </p>
    </hgroup>
    <button class="primary" on.click={@is_editing = true}>
      <Icon name={icons.pencil}/>"Edit the terms"
    </button>
  </header>
  <ol class="clauses">
    <Clause title="Period">
      "Only the part of a cost that falls within " <b>{dates(@terms.grant())}</b>
      " is claimed. In a month that's partly covered, pay and hours count by its calendar days, but this project's hours within the period can be entered instead."
    </Clause>
    <Clause title="Reporting periods">
      "The grant can be reported in instalments. Each period is worked out over its own days."
      <Divisions/>
    </Clause>
    <Clause title="Hourly cost">
      "A member's hourly cost is their pay and contributions in the period, divided by the hours they worked in it. Those are the hours scheduled, less absences. Pay in a month with no hours scheduled is left out, and isn't claimed. "
      if @terms.hourly_ceiling is some(ceiling) {
        "At most " <b>"{euros(ceiling)} an hour"</b> " is claimed."
      } else {
        "There's " <b>"no ceiling"</b> " on it."
      }
      " If a member has contract hours a year, their pay is divided by those instead: a twelfth for each month that has hours scheduled, by its days in the period. Their claim is never more than the pay that other grants leave."
    </Clause>
    <Clause title="Hours">
      "In each month, the hours on all projects can't exceed the hours worked. Those that other grants have been charged for come first, and this project has what's left."
    </Clause>
    <Clause title="Machines and expenses">
      "A price is spread evenly over the days of a machine's useful life, or of an expense. This project claims its share of the part in the period, as far as other grants leave room. All grants together are never charged more than the price."
    </Clause>
    <Clause title="Category limits">
      "Limits are for the whole grant, so a period has what earlier ones left. A category that's over its limit is cut to it, and its costs share the cut in proportion."
      <dl>
        for category in Category.all {
          <dt>{category.label}</dt>
          <dd>{describe(@terms.limit_for(category))}</dd>
        }
      </dl>
    </Clause>
    <Clause title="The grant">
      "The funder pays " <b>{percent(@terms.funding_rate)}</b>
      " of the costs claimed. A period requests that much of all that's claimed to date, with adjustments, less what earlier periods requested. Amounts are rounded down to the cent, and hours to a hundredth."
    </Clause>
  </ol>
  if @is_editing { <TermsForm on.close={@is_editing = false}/> }
}

view Clause(title: Str, children: view()) {
  <li><h2>{title}</h2><div>children()</div></li>
}

fn describe(limit: Limit) -> Text {
  match (limit.budget, limit.share_of_personnel) {
    (none, none) => "No limit"
    (some(budget), none) => euros(budget)
    (none, some(share)) => "{percent(share)} of the personnel claimed"
    (some(budget), some(share)) =>
      "{euros(budget)}, or {percent(share)} of the personnel claimed if that's less"
  }
}
