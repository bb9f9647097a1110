// The first screen: what's claimed, and where the rest of the money went.
import ../address { Screen }
import ../parts/check_list { CheckList }
import ../parts/flow { Flow }
import ../parts/to_date { ToDate }
import ../rules/statement { Section }
import ../store
import ../wording { dates, euros, percent }
import ./files

pub view Overview() {
  <header>
    <hgroup>
      <p class="eyebrow">"Grant cost statement · {store.terms.cooperative}"</p>
      <h1>{store.terms.project}</h1>
      <p>{dates(store.period.days)}</p>
    </hgroup>
    if store.is_sample {
      <p class="row muted">
        "These are made-up books to try."
        <button on.click={files.start_afresh()}>"Start your own"</button>
      </p>
    }
  </header>
  <Totals/>
  if store.drawn_up.total.entered == 0 and store.outstanding.is_empty() {
    if not check_list.all.is_empty() { <CheckList/> }
    <FirstSteps/>
  } else {
    <Results/>
  }
  if store.periods.size > 1 {
    <section>
      <h2>
        "The grant to date" if store.is_submitted { ", as submitted" }
      </h2>
      <ToDate report={store.report} earlier={store.earlier_reports}/>
    </section>
  }
}

view FirstSteps() {
  <section>
    <h2>"No costs have been entered yet"</h2>
    <ol class="steps">
      <Step screen={:terms}>"Name the project, and set its period and limits."</Step>
      <Step screen={:other_grants}>"Name the funded projects that share people or machines."</Step>
      <Step screen={:members}>"Enter each member's pay, absences and hours."</Step>
      <Step screen={:machines}>"Enter each machine's price, useful life and share."</Step>
      <Step screen={:expenses}>"Enter materials, travel and subcontracting."</Step>
      <Step screen={:statement}>"Print it, and have each member sign."</Step>
    </ol>
  </section>
}

view Step(screen: Screen, children: view()) {
  <li class="card">
    <a href={address.of(screen)}>{screen.label}</a><p class="muted">children()</p>
  </li>
}

view Results() {
  if store.drawn_up.total.entered > 0 {
    <section>
      <h2>"Where every cent went"</h2>
      <Flow statement={store.drawn_up}/>
    </section>
  }
  <div class="columns">
    <CheckList/>
    <section>
      <h2>"Category limits"</h2>
      <ul class="limits">
        for section in store.drawn_up.sections key section.category.name {
          <LimitGauge section={section}/>
        }
      </ul>
    </section>
  </div>
}

view Totals() {
  live total = store.drawn_up.total

  <dl class="equation">
    <div><dt>"Costs entered"</dt><dd>{euros(@total.entered)}</dd></div>
    <div data-sign="=" class="claimed"><dt>"Claimed"</dt><dd>{euros(@total.claimed)}</dd></div>
    <div data-sign="+"><dt>"Disallowed"</dt><dd>{euros(@total.disallowed())}</dd></div>
    <div class="requested">
      <dt>
        "Grant requested, at {percent(store.report.terms.funding_rate)}"
        if store.is_submitted {
          ", as submitted"
        } else if not store.report.adjustments.is_empty() {
          ", with adjustments"
        }
      </dt>
      <dd>{wording.request(store.report.requested)}</dd>
    </div>
  </dl>
}

view LimitGauge(section: Section) {
  (claimed, over) = (section.total.claimed, section.total.over_limit)
  room = section.left() else 0

  <li>
    <b>{section.category.label}</b>
    <span>
      {euros(claimed)}
      if section.most is some(most) { " of {euros(most)}" } else { ", no limit" }
      if section.most is not none and section.earlier > 0 { " left by earlier periods" }
      if over > 0 { <strong>", {euros(over)} over"</strong> }
    </span>
    <div class="bar" aria-hidden="true">
      <i data-fate="claimed" style.flex-grow={claimed.units}></i>
      <i data-fate="over_limit" style.flex-grow={over.units}></i>
      <i style.flex-grow={room.units}></i>
    </div>
  </li>
}
