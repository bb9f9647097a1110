// Saves the books to a file, and puts others in their place.
import browser
import icons { Icon }
import json
import locale
import router
import time
import uploads
import widgets/dialog
import ../address
import ../rules/books { Books }
import ../rules/sample
import ../store
import ../refusals

pub view FilesDialog(on.close) {
  <dialog.Dialog aria-label="Files" on.close={on.close()}>
    <h2>"Files"</h2>
    <p>
      if store.is_unsaved {
        "These books aren't saved in this browser, and are sent nowhere."
      } else {
        "The books are kept in this browser, and sent nowhere."
      }
      " Save a copy to keep them safe, or to hand them to a colleague."
    </p>
    <div class="pair">
      <button class="primary" on.click={store.save_copy()}>
        <Icon name={icons.download}/>"Save a copy"
      </button>
      <uploads.FileButton
        accept=".json"
        multiple={false}
        on.files={
          for file in value { open_copy(file) }
          on.close()
        }
      >
        <Icon name={icons.folder_open}/>"Open a copy"
      </uploads.FileButton>
      <button
        on.click={
          start_afresh()
          on.close()
        }
      >
        <Icon name={icons.file_plus}/>"Start a new statement"
      </button>
      <button
        on.click={
          load_sample()
          on.close()
        }
      >
        <Icon name={icons.flask_conical}/>"Load the sample"
      </button>
    </div>
    <footer><button class="ghost" on.click={on.close()}>"Close"</button></footer>
  </dialog.Dialog>
}

action open_copy(file: File) {
  queue if running

  if books.read(await Files.read_text(file) else "") is some(opened) {
    await replace_with(opened)
  } else {
    refusals.show("That file isn't a sound copy of the books, so nothing was changed.")
  }
}

pub action start_afresh() {
  skip if running

  year = (locale.local_date(Clock.now()) else time.date(Clock.now())).year
  (first, last) = (time.Date { year, month: 1, day: 1 }, time.Date { year, month: 12, day: 31 })
  await replace_with(Books(sample.sample_terms("Your cooperative", "A new project", first, last)))
}

action load_sample() {
  skip if running

  await replace_with(sample.sample_books())
}

fn replace_with(replacement: Books) {
  detail =
    "Undo brings them back until you leave this page. To keep them for longer, save a copy first."
  if not store.is_sample
      and not await dialog.confirm(
        "Replace the books that are open?",
        detail: detail,
        accept: "Replace",
        is_destructive: true,
      ) {
    return
  }

  store.change(current => current = copy replacement)
  store.choose_period(none)
  router.push(address.of(:overview))
}
