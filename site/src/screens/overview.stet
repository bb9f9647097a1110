// The first screen: what's claimed, and where the rest of the money went.
import ../store
import ../wording { dates, euros, percent }

pub view Overview() {
  <header>
    <hgroup>
      <p class="eyebrow">"Grant cost statement · {store.terms.cooperative}"</p>
      <h1>{store.terms.project}</h1>
      <p>{dates(store.terms.period())}</p>
    </hgroup>
  </header>
  <Totals/>
}

view Totals() {
  live total = store.drawn_up.total

  <dl class="equation">
    <div><dt>"Costs entered"</dt><dd>{euros(@total.entered)}</dd></div>
    <div data-sign="=" class="claimed"><dt>"Claimed"</dt><dd>{euros(@total.claimed)}</dd></div>
    <div data-sign="+"><dt>"Disallowed"</dt><dd>{euros(@total.disallowed())}</dd></div>
    <div class="requested">
      <dt>"Grant requested, at {percent(store.terms.funding_rate)}"</dt>
      <dd>{euros(store.drawn_up.requested)}</dd>
    </div>
  </dl>
}
