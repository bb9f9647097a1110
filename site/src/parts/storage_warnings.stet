// The warnings that every screen has if the browser couldn't save the books, or read them.
import icons { Icon }
import router
import ../store

pub view StorageWarnings() {
  if store.is_unsaved { <UnsavedWarning/> }
  if store.is_unreadable {
    <p class="alert danger" role="alert">
      "The books that this browser had saved couldn't be read, so this is the sample. Open a saved copy from Files."
    </p>
  }
}

view UnsavedWarning() {
  task ask_first {
    await router.ask_before_leaving("Leave without saving the books?")
  }

  <div class="alert danger unsaved screen-only" role="alert">
    <p>
      <b>"These books aren't saved."</b>
      " Closing or reloading the page loses your latest changes."
      <span class="wide-only">
        " This browser's storage may be full or blocked, or another tab may have newer books."
      </span>
    </p>
    <button on.click={store.save_copy()}><Icon name={icons.download}/>"Save a copy"</button>
  </div>
}
