// What the person is told when the books turn down a change.
import ./rules/books { Refusal }

pub fn of_record(refusal: Refusal) -> Text {
  match refusal {
    :name_taken => "That name is already in the books. Nothing may be entered twice."
    :gone => "This has been removed in the meantime, so the change wasn't saved."
  }
}
