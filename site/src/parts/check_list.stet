// The things that need a look, each with a link to where it can be put right.
import ../checks
import ../store
import ../wording

pub live all =
  checks.list(store.current, store.period, store.findings, store.outstanding, store.first_open)

pub view CheckList() {
  <section>
    <h2>"Needs a look"</h2>
    if @all.is_empty() {
      <p class="empty">"Nothing has been cut, and the timesheets are in order."</p>
    }
    <ul class="list checks">
      for check in @all key "{check.link} {check.summary}" {
        <li>
          <div>
            <a href={check.link}>{check.name}</a>
            <small>
              <span class="fate" data-check={check.kind.name} data-fate={check.cause?.name}>
                {check.summary}
              </span>
            </small>
          </div>
          if check.amount is some(amount) { <b>{wording.signed_euros(amount)}</b> }
        </li>
      }
    </ul>
  </section>
}
