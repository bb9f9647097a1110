// The books as this browser keeps them. Every change goes through here, so each can be undone.
import storage
import extra/undo
import ./rules/books { Books }
import ./rules/members { Member }
import ./rules/personnel { MemberWorking }
import ./rules/reporting
import ./rules/sample
import ./rules/statement
import ./tracing

var history = undo.History<Books>.new(max_steps: 200)

// Undoing past another tab's change would erase it, so such a change ends the history.
live slot = storage.slot(
  "books",
  sample.sample_books(),
  from_text: books.read,
  area: :unsent,
  on.outside_change: @history.clear(),
)

pub live current: Books = @slot.value
pub live terms = @current.terms
live today = statement.draw_up(@current)
live reports = reporting.reports(@current, @today)
pub live drawn_up = @today[0]
pub live report = @reports[0]
pub live findings = tracing.findings(@current, @drawn_up)

pub live is_sample = @current == sample.sample_books()
pub live is_unreadable = @slot.is_unreadable

pub live can_undo = @history.can_undo()
pub live can_redo = @history.can_redo()

pub fn working_for(member: Member) -> MemberWorking {
  personnel.work_out(member, @current.periods()[0], @terms.hourly_ceiling)
}

pub fn change<R: Owned, E>(make_change: pure fn(edit Books) -> R fails E) -> R fails E {
  @slot.read_again()
  before = copy @current
  answer = @slot.change(make_change)
  if @current != before { @history.record(before) }
  answer
}

pub fn undo_change() {
  var restored = copy @current
  if @history.undo(edit restored) { @slot.set(restored) }
}

pub fn redo_change() {
  var restored = copy @current
  if @history.redo(edit restored) { @slot.set(restored) }
}
