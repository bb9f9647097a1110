// The things that need a look, each with a link to where it can be put right.
import ../address
import ../checks
import ../store
import ../wording { euros }

pub view CheckList() {
  live all = checks.list(store.current, store.period, store.findings)

  if @all.is_empty() {
    <p class="empty">"Nothing has been cut, and the timesheets are in order."</p>
  }
  <ul class="list checks">
    for check in @all key "{check.id} {check.color}" {
      <li>
        <div>
          <a href={address.of_line(check.category, check.id)}>{check.name}</a>
          <small><span class="fate" data-fate={check.color}>{check.summary}</span></small>
        </div>
        if check.amount is some(amount) { <b>"−{euros(amount)}"</b> }
      </li>
    }
  </ul>
}
