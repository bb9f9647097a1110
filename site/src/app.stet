// The frame round every screen.
import icons { Icon }
import router
import site
import widgets/dialog
import widgets/shortcuts { Command }
import widgets/toasts
import widgets/tooltips
import ./address { Address, Screen }
import ./parts/period_bar { Differences, PeriodBar }
import ./parts/storage_warnings { StorageWarnings }
import ./rules/outcome { Cause }
import ./screens/disallowed { Disallowed }
import ./screens/files { FilesDialog }
import ./screens/member { MemberScreen }
import ./screens/members { Members }
import ./screens/other_grants { OtherGrants }
import ./screens/overview { Overview }
import ./screens/purchase { PurchaseScreen }
import ./screens/purchases { Expenses, Machines }
import ./screens/statement { StatementScreen }
import ./screens/terms { Terms }
import ./store
import ./wording

const config = site.Config { base: "./" }

type Step = undo | redo

live here = address.read(router.fragment())

view Page() {
  var listener = shortcuts.Listener()
  live commands = [
    Command { id: Step.undo, label: "Undo", keys: "mod+z" },
    Command { id: Step.redo, label: "Redo", keys: "mod+shift+z" },
  ]

  // The browser does neither of these for a fragment that names no element.
  task begin_at_the_top {
    restart on @here

    Window.focus("screen")
    Window.scroll_to("top")
  }

  fn hear(key: KeyEvent) {
    match @listener.press(key, @commands) else return {
      :undo => store.undo_change()
      :redo => store.redo_change()
    }
  }

  <div id="top" class="shell side" on.keydown={hear(event)}>
    <title>"{@here.screen.label} · Behin"</title>
    <Sidebar/>
    <main id="screen" class="flow" tabindex="-1">
      <StorageWarnings/>
      <PeriodBar/>
      if @here.screen != :statement { <Differences/> }
      <CurrentScreen key={router.fragment()} at={@here}/>
    </main>
    <dialog.ConfirmDialog/>
    <toasts.ToastList/>
    <tooltips.Tooltips/>
  </div>
}

view Sidebar() {
  var shows_files = false

  <header>
    <a class="brand" href={address.of(:overview)}>
      <img src="icon.svg" alt=""/>"Behin"<small class="wide-only">"claim it once"</small>
    </a>
    <nav>
      for screen in Screen.all {
        <a href={address.of(screen)} aria-current={if screen == @here.screen { "page" }}>
          <Icon name={screen.icon}/><span>{screen.label}</span>
        </a>
      }
    </nav>
    <dl class="running-total wide-only">
      <dt>
        if store.periods.size > 1 {
          "Claimed in {wording.period_name(store.period)}"
        } else {
          "Claimed so far"
        }
      </dt>
      <dd>{wording.euros(store.drawn_up.total.claimed)}</dd>
    </dl>
    <div class="row tools">
      <button class="ghost" on.click={@shows_files = true}>
        <Icon name={icons.folder}/>"Files"
      </button>
      <button
        class="ghost icon end"
        aria-label="Undo"
        data-tip="Undo"
        disabled={not store.can_undo}
        on.click={store.undo_change()}
      >
        <Icon name={icons.undo_2}/>
      </button>
      <button
        class="ghost icon"
        aria-label="Redo"
        data-tip="Redo"
        disabled={not store.can_redo}
        on.click={store.redo_change()}
      >
        <Icon name={icons.redo_2}/>
      </button>
    </div>
  </header>
  if @shows_files { <FilesDialog on.close={@shows_files = false}/> }
}

// The address of a record that isn't there shows its list.
view CurrentScreen(at: Address) {
  match at.screen {
    :overview => <Overview/>
    :terms => <Terms/>
    :members => if at.id() is some(id) and store.current.member(id) is some(member) {
      <MemberScreen member={member}/>
    } else {
      <Members/>
    }
    :machines | :expenses => if at.id() is some(id)
        and store.current.purchase(id) is some(purchase) {
      <PurchaseScreen purchase={purchase}/>
    } else if at.screen == :machines {
      <Machines/>
    } else {
      <Expenses/>
    }
    :other_grants => <OtherGrants/>
    :disallowed => <Disallowed cause={Cause.from_name(at.detail)}/>
    :statement => <StatementScreen member_id={at.id()}/>
  }
}
