// A member's months, in a grid that's edited as a spreadsheet is.
import browser
import icons { Icon }
import extra/data_table
import extra/data_table/clipboard_text
import extra/data_table/grid
import widgets/menus
import ../refusals
import ../rules/books { OtherGrant, Refusal }
import ../rules/members { ImpossibleMonth, Member }
import ../rules/monthly { MonthWorking }
import ../rules/names { Id }
import ../rules/personnel
import ../store
import ../wording
import ./grant_form { GrantForm }
import ./part_months { PartMonths }
import ./pastes { paste_problem }
import ./sheet_columns { columns, is_entry }
import ./sheet_rows { Row, most_grants }

pub view Timesheet(member: Member, months: [MonthWorking]) {
  // A column stays even if its last hours are cleared, until one that's opened later needs its
  // place.
  var opened: List<Id> = grants_with_hours(member)
  live grants = shown_grants(@opened + grants_with_hours(member))
  live grant_ids = @grants.map(grant => grant.id)
  live unseen = grants_with_hours(member).filter(id => not @grant_ids.has(id))
  live rows = months.map(month => sheet_rows.row(month, @grant_ids))
  live table =
    data_table.table(@rows, row => "{row.month}", columns(@grants, @rows), is_paged: false)
  live cursor = grid.cursor(@table, can_edit: (_, field) => is_entry(field), on.edit: enter(value))

  fn enter(edits: [grid.Edit<Row>]) {
    id = member.id
    store.change(books => {
      newest = books.member(id) else fail Refusal.gone
      sheets = edits.map(it => it.after.over(newest.sheet_for(it.after.month), it.before))
      books.enter_sheets(id, sheets)
    }) catch e {
      problem = match e {
        ImpossibleMonth(month) => refusals.of_month(month.sheet)
        Refusal(refusal) => refusals.of_record(refusal)
      }

      refusals.show(problem)
    }
  }

  // The grid would skip the cells that can't be edited and take the rest, so this hears it first.
  fn check_paste(event: ClipboardEvent) {
    if @cursor.editing is not none { return }
    block = @cursor.block else return
    text = event.clipboard_data?.get_data("text/plain") else return
    problem = paste_problem(clipboard_text.read(text), block, @table.visible_columns) else return
    event.prevent_default()
    event.stop_propagation()
    @cursor.cancel()  // This clears what it said of the last paste.
    refusals.show(problem)
  }

  <section>
    <header>
      <hgroup>
        <h2>"Timesheet"</h2>
        <p>"Euros, then hours. Type over a cell, or paste a block from a spreadsheet."</p>
      </hgroup>
      <GrantMenu shown={@grant_ids} on.pick={@opened.insert(0, value)}/>
    </header>
    if not @unseen.is_empty() {
      <p class="unseen-grants muted">
        "Hours on "
        for i, id in @unseen key id {
          if i > 0 { ", " }
          <b>{store.current.grant_name(id)}</b>
        }
        " are counted too. There's room for {most_grants} grants at a time, so choose Hours on another grant to see them."
      </p>
    }
    <grid.Grid
      table={@table}
      cursor={@cursor}
      label="Timesheet"
      class="timesheet pin-first"
      on.mount={element.on_paste(event => check_paste(event), capture: true)}
    >
      view cell(row, field) {
        <Cell row={row} field={field} text={@table.cell_text(row, field)}/>
      }
    </grid.Grid>
    <PartMonths member={member.id} months={months}/>
  </section>
}

fn grants_with_hours(member: Member) -> List<Id> {
  store.current.other_grants.map(grant => grant.id).filter(id => member.hours_on(id) > 0)
}

// Returns as many grants as have room, from the start of `wanted`, in the order of the books.
fn shown_grants(wanted: [Id]) -> List<OtherGrant> {
  grants = store.current.other_grants
  var ids = Set.of(wanted.filter(id => grants.any(grant => grant.id == id))).keys()
  ids.truncate(most_grants)
  grants.filter(grant => ids.has(grant.id))
}

view Cell(row: Row, field: Str, text: Str) {
  match field {
    "month" => "{wording.month(row.month)}"
    "claimed" => <b>{text}</b>
    "problem" => if row.problem.is_empty() {
      <small class="muted">{row.coverage}</small>
    } else {
      <span class="badge danger">{row.problem}</span>
    }
    else => "{text}"
  }
}

view GrantMenu(shown: [Id], on.pick: Id) {
  var is_adding = false

  <menus.Menu>
    view label() { <Icon name={icons.plus}/>"Hours on another grant" }
    for grant in store.current.other_grants if not shown.has(grant.id) {
      <menus.MenuItem on.click={on.pick(grant.id)}>{grant.name}</menus.MenuItem>
    }
    <menus.MenuItem on.click={@is_adding = true}>"A new grant…"</menus.MenuItem>
  </menus.Menu>
  if @is_adding {
    <GrantForm grant={none} on.saved={on.pick(value)} on.close={@is_adding = false}/>
  }
}
