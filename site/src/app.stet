// The frame round every screen.
import icons { Icon }
import router
import site
import ./address { Screen }
import ./rules/outcome { Cause }
import ./screens/disallowed { Disallowed }
import ./screens/overview { Overview }

const config = site.Config { base: "./" }

live here = address.read(router.fragment())

view Page() {
  <title>"{@here.screen.label} · Behin"</title>
  <div class="shell side">
    <header>
      <a class="brand" href={address.of(:overview)}>
        <img src="icon.svg" alt=""/>"Behin"<small>"claim it once"</small>
      </a>
      <nav>
        for screen in Screen.all {
          <a href={address.of(screen)} aria-current={if screen == @here.screen { "page" }}>
            <Icon name={screen.icon}/>{screen.label}
          </a>
        }
      </nav>
    </header>
    <main class="flow">
      match @here.screen {
        :overview => <Overview/>
        :disallowed => <Disallowed key={@here.detail} cause={Cause.from_name(@here.detail)}/>
      }
    </main>
  </div>
}
