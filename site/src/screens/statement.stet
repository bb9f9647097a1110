// The cost statement and the members' declarations, as they're printed.
import browser
import icons { Icon }
import ../rules/declarations
import ../rules/names { Id }
import ../spreadsheet
import ../store
import ./cost_statement { CostStatement }
import ./declaration { Declaration }
import ./submitting { SubmitButton }

// It opens on just one member's declaration if it's given their id.
pub view StatementScreen(member_id: Id?) {
  var chosen = member_id
  live declared = if store.is_submitted {
    store.current.submitted[store.period.place].declarations
  } else {
    store.current.members.map(member => declarations.of(member, store.current, store.period))
  }

  live only = @declared.filter(member => member.id == @chosen)

  <header class="screen-only">
    <hgroup>
      <h1>"Statement"</h1>
      <p>"Ready to print and sign, with a declaration for each member."</p>
    </hgroup>
    <div class="row">
      <select aria-label="Pages" value={edit @chosen}>
        <option value="">"All pages"</option>
        for member in @declared key member.id {
          <option value="{member.id}">{member.person.name}</option>
        }
      </select>
      <button on.click={download(spreadsheet.with_commas(store.report), "")}>
        <Icon name={icons.download}/>"Download CSV"
      </button>
      <button
        data-tip="With semicolons and decimal commas"
        on.click={download(spreadsheet.with_semicolons(store.report), "-semicolons")}
      >
        <Icon name={icons.download}/>"CSV for Spanish or Basque"
      </button>
      <SubmitButton/>
      <button class="primary" on.click={Window.print()}><Icon name={icons.printer}/>"Print"</button>
    </div>
  </header>
  if @only.is_empty() {
    <CostStatement report={store.report} earlier={store.earlier_reports}/>
  }
  for member in @declared if @only.is_empty() or member.id == @chosen key member.id {
    <Declaration declared={member} report={store.report}/>
  }
}

fn download(text: Str, ending: Str) {
  period = store.report.statement.period
  which = if period.is_whole_grant() {
    ""
  } else {
    "-period-{period.place + 1}-{period.days.first}-to-{period.days.last}"
  }

  Files.download(File([text], "cost-statement{which}{ending}.csv"))
}
