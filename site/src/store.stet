// The books as this browser keeps them. Every change goes through here.
import storage
import ./rules/books { Books }
import ./rules/sample
import ./rules/statement
import ./tracing

live slot = storage.slot("books", sample.sample_books(), from_text: books.read, area: :unsent)

pub live current: Books = @slot.value
pub live terms = @current.terms
pub live drawn_up = statement.draw_up(@current)
pub live findings = tracing.findings(@current, @drawn_up)
