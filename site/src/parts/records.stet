// What the screens for one member and for one purchase have in common.
import icons { Icon }
import router
import widgets/toasts
import ../address { Screen }
import ../rules/names { Id }
import ../rules/statement { Line }
import ../store
import ../wording { euros }
import ./fates { CauseLabel, FateBar }

pub view RecordHeader(list: Screen, id: Id, name: Str, detail: Str, children: view(), on.edit) {
  <header>
    <hgroup>
      <p class="eyebrow"><a href={address.of(list)}>"← {list.label}"</a></p>
      <h1>{name}</h1>
      <p>{detail}</p>
    </hgroup>
    <div class="row">
      children()
      <button on.click={on.edit()}><Icon name={icons.pencil}/>"Edit"</button>
      <button
        class="ghost"
        on.click={
          remove(id, name)
          router.replace(address.of(list))
        }
      >
        <Icon name={icons.trash_2}/>"Remove"
      </button>
    </div>
  </header>
}

pub fn remove(id: Id, name: Str) {
  message = "Removed {name}. Undo brings it back."
  store.change(books => books.remove(id))
  toasts.show(message)
}

// Accounts for one line of the statement, from its entered cost down to its claim.
pub view Breakdown(line: Line, entered_as: Str) {
  <section>
    <h2>"From cost to claim"</h2>
    <FateBar outcome={line.outcome}/>
    <dl class="breakdown">
      <div class="total"><dt>{entered_as}</dt><dd>{euros(line.outcome.entered)}</dd></div>
      for finding in store.findings if finding.id == line.id key finding.cause.name {
        <div>
          <dt><CauseLabel cause={finding.cause}/><small>{finding.reason}</small></dt>
          <dd>"−{euros(finding.amount)}"</dd>
        </div>
      }
      <div class="total">
        <dt><span class="fate" data-fate="claimed">"Claimed"</span></dt>
        <dd>{euros(line.outcome.claimed)}</dd>
      </div>
    </dl>
    if store.is_submitted {
      sent = store.report.statement.line(line.id)?.outcome.claimed else 0
      if sent != line.outcome.claimed {
        <p class="muted">"The claim that was submitted is {euros(sent)}."</p>
      }
    }
  </section>
}
