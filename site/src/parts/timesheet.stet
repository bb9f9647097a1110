// A member's months, in a grid that's edited as a spreadsheet is.
import browser
import icons { Icon }
import unicode
import extra/data_table { Column, column }
import extra/data_table/cells { Block }
import extra/data_table/clipboard_text
import extra/data_table/grid
import widgets/menus
import ../refusals
import ../rules/books { OtherGrant, Refusal }
import ../rules/members { ImpossibleMonth, Member }
import ../rules/monthly { MonthWorking }
import ../rules/names { Id }
import ../rules/personnel
import ../screens/other_grants { GrantForm }
import ../store
import ../wording
import ./part_months { PartMonths }
import ./sheet_rows { Row, most_grants }

pub view Timesheet(member: Member, months: [MonthWorking]) {
  // A column stays even if its last hours are cleared, until one that's opened later needs its
  // place.
  var opened: List<Id> = grants_with_hours(member)
  live grants = shown_grants(@opened + grants_with_hours(member))
  live grant_ids = @grants.map(grant => grant.id)
  live unseen = grants_with_hours(member).filter(id => not @grant_ids.has(id))
  live rows = months.map(month => sheet_rows.row(month, @grant_ids))
  live table =
    data_table.table(@rows, row => "{row.month}", columns(@grants, @rows), is_paged: false)
  live cursor = grid.cursor(@table, can_edit: (_, field) => is_entry(field), on.edit: enter(value))

  fn enter(edits: [grid.Edit<Row>]) {
    id = member.id
    store.change(books => {
      newest = books.member(id) else fail Refusal.gone
      sheets = edits.map(it => it.after.over(newest.sheet_for(it.after.month), it.before))
      books.enter_sheets(id, sheets)
    }) catch e {
      problem = match e {
        ImpossibleMonth(month) => refusals.of_month(month.sheet)
        Refusal(refusal) => refusals.of_record(refusal)
      }

      refusals.show(problem)
    }
  }

  // The grid would skip the cells that can't be edited and take the rest, so this hears it first.
  fn check_paste(event: ClipboardEvent) {
    if @cursor.editing is not none { return }
    block = @cursor.block else return
    text = event.clipboard_data?.get_data("text/plain") else return
    problem = paste_problem(clipboard_text.read(text), block, @table.visible_columns) else return
    event.prevent_default()
    event.stop_propagation()
    @cursor.cancel()  // This clears what it said of the last paste.
    refusals.show(problem)
  }

  <section>
    <header>
      <hgroup>
        <h2>"Timesheet"</h2>
        <p>"Euros, then hours. Type over a cell, or paste a block from a spreadsheet."</p>
      </hgroup>
      <GrantMenu shown={@grant_ids} on.pick={@opened.insert(0, value)}/>
    </header>
    if not @unseen.is_empty() {
      <p class="unseen-grants muted">
        "Hours on "
        for i, id in @unseen key id {
          if i > 0 { ", " }
          <b>{store.current.grant_name(id)}</b>
        }
        " are counted too. There's room for {most_grants} grants at a time, so choose Hours on another grant to see them."
      </p>
    }
    <grid.Grid
      table={@table}
      cursor={@cursor}
      label="Timesheet"
      class="timesheet pin-first"
      on.mount={element.on_paste(event => check_paste(event), capture: true)}
    >
      view cell(row, field) {
        <Cell row={row} field={field} text={@table.cell_text(row, field)}/>
      }
    </grid.Grid>
    <PartMonths member={member.id} months={months}/>
  </section>
}

fn grants_with_hours(member: Member) -> List<Id> {
  store.current.other_grants.map(grant => grant.id).filter(id => member.hours_on(id) > 0)
}

// Returns as many grants as have room, from the start of `wanted`, in the order of the books.
fn shown_grants(wanted: [Id]) -> List<OtherGrant> {
  grants = store.current.other_grants
  var ids = Set.of(wanted.filter(id => grants.any(grant => grant.id == id))).keys()
  ids.truncate(most_grants)
  grants.filter(grant => ids.has(grant.id))
}

fn is_entry(field: Str) -> Bool { field is not "month" | "worked" | "claimed" | "problem" }

// Returns none unless something but a blank would land on a column that can't be edited. A single
// value fills the selected block, and any more go in from its corner.
fn paste_problem(rows: [List<Text>], block: Block, shown: [Column]) -> Text? {
  is_single = rows.size == 1 and rows[0].size == 1
  for row in rows {
    texts = if is_single { List.filled(block.right - block.left + 1, row[0]) } else { copy row }
    for i, text in texts {
      target = shown.get(block.left + i) else break  // The grid refuses a paste that's too wide.
      if is_entry(target.field) or unicode.trim(text).is_empty() { continue }
      advice = if target.field == "month" {
        "Leave that column out, and paste at that month's pay."
      } else {
        "If that's another grant's hours, open its column with Hours on another grant. Otherwise leave that column out."
      }

      return "Nothing was pasted, since “{text.first_bytes(40)}” would land on {target.label}, which can't be edited. {advice}"
    }
  }

  none
}

// The columns to fill in are side by side, so that one paste can cover them all.
fn columns(grants: [OtherGrant], rows: [Row]) -> List<Column> {
  var all: List<Column> = [
    column("month", "Month", width: 86),
    column("pay", "Pay €", width: 90),
    column("contributions", "Contributions €", width: 112),
    column("scheduled", "Scheduled", width: 84),
    column("absent", "Absent", width: 64),
    column("project", "This project", width: 90),
  ]
  for place, grant in grants {
    all.push(column("grant_{place}", grant.name, width: width_for(grant.name).clamp(80, 140)))
  }

  all.push(column("worked", "Worked", width: 68, cell_class: "derived"))
  all.push(column("claimed", "Claimed", width: 70, cell_class: "derived"))
  widest = rows.map(row => width_for(row.problem)).max() else 0
  all.push(column("problem", "Check", width: widest.clamp(130, 450), cell_class: "derived"))
  all.map(it => Column { ..it, sortable: false, numeric: it.field is not "month" | "problem" })
}

// About how many pixels a cell needs, to have this text on one line.
fn width_for(text: Str) -> Int { 16 + 7 * text.char_count() }

view Cell(row: Row, field: Str, text: Str) {
  match field {
    "month" => "{wording.month(row.month)}"
    "claimed" => <b>{text}</b>
    "problem" => if row.problem.is_empty() {
      <small class="muted">{row.coverage}</small>
    } else {
      <span class="badge danger">{row.problem}</span>
    }
    else => "{text}"
  }
}

view GrantMenu(shown: [Id], on.pick: Id) {
  var is_adding = false

  <menus.Menu>
    view label() { <Icon name={icons.plus}/>"Hours on another grant" }
    for grant in store.current.other_grants if not shown.has(grant.id) {
      <menus.MenuItem on.click={on.pick(grant.id)}>{grant.name}</menus.MenuItem>
    }
    <menus.MenuItem on.click={@is_adding = true}>"A new grant…"</menus.MenuItem>
  </menus.Menu>
  if @is_adding {
    <GrantForm grant={none} on.saved={on.pick(value)} on.close={@is_adding = false}/>
  }
}
