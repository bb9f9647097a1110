// The books as this browser keeps them. Every change goes through here, so each can be undone.
import browser
import json
import storage
import time
import extra/undo
import ./rules/books { Books }
import ./rules/members { Member }
import ./rules/periods as calendar { Period }
import ./rules/personnel { MemberWorking }
import ./rules/reporting
import ./rules/sample
import ./rules/statement
import ./tracing

var history = undo.History<Books>.new(max_steps: 200)

// Each tab has its own choice of period. It's kept as a day, since a division renumbers the
// periods.
var chosen_day: time.Date? = none

// Undoing past another tab's change would erase it, so such a change ends the history.
live slot = storage.slot(
  "books",
  sample.sample_books(),
  from_text: books.read,
  area: :unsent,
  shows_notice: false,
  on.outside_change: @history.clear(),
)

pub live current: Books = @slot.value
pub live terms = @current.terms
live today = statement.draw_up(@current)
live reports = reporting.reports(@current, @today)
pub live outstanding = reporting.outstanding(@current, @today)

// The screens all show this one period.
pub live periods = @current.periods()

pub live first_open: Period? = @periods.get(@current.submitted.size)

live chosen: Period? =
  @periods.first_where(it => @chosen_day is some(day) and it.days.has(day.day_number()))

pub live period: Period = @chosen else (@first_open else @periods[@periods.size - 1])
pub live is_submitted = @period.place < @current.submitted.size

// If the period is submitted, the reports are those that were kept. The rest follow today's books.
pub live report = @reports[@period.place]
pub live earlier_reports = @reports[..@period.place].list()
pub live drawn_up = @today[@period.place]
pub live findings = tracing.findings(@current, @drawn_up)

pub live is_sample = @current == sample.sample_books()
pub live is_unreadable = @slot.is_unreadable

// The books on screen have changes that the browser hasn't kept. The next save includes them.
pub live is_unsaved = @slot.has_failed

pub live can_undo = @history.can_undo()
pub live can_redo = @history.can_redo()

pub fn working_for(member: Member) -> MemberWorking {
  personnel.work_out(member, @period, @terms.hourly_ceiling)
}

pub fn save_copy() {
  Files.download(File([json.encode(@current)], "grant-books.json"))
}

// With none, the choice starts afresh.
pub fn choose_period(place: Size?) { @chosen_day = place.map(at => @periods[at].days.first) }

pub fn change<R: Owned, E>(make_change: pure fn(edit Books) -> R fails E) -> R fails E {
  @slot.read_again()
  before = copy @current
  answer = @slot.change(make_change)
  if @current != before { @history.record(before) }
  answer
}

pub fn undo_change() {
  var restored = copy @current
  if @history.undo(edit restored) { restore(restored) }
}

pub fn redo_change() {
  var restored = copy @current
  if @history.redo(edit restored) { restore(restored) }
}

// Replacing the whole books is safe, since hearing of another tab's change clears the history. A
// tab that couldn't save hears of none, so this has to use `change`, which then goes on failing if
// another tab has saved. `set` would erase that tab's work.
fn restore(restored: Books) { @slot.change(books => books = copy restored) }
