import icons { Icon }
import widgets/dialog
import ./drill
import ./keys { command_for }
import ./screens/home { Home }
import ./screens/report { Report }
import ./screens/round { BatchScreen, RoundScreen }
import ./timed

// She starts over only once she has said yes. Only that, handing in a round and finishing a batch
// write to storage.
claim before drill.start_over() { dialog.confirm returned true }
claim before timed.start_over() { dialog.confirm returned true }

claim never uses Storage.set except [
  drill.start_over,
  drill.hand_in,
  timed.start_over,
  timed.finish,
]

// Which entry she's in, or none if there are no entries on show.
live cursor: Int? = if drill.has_entries_on_show {
  drill.typed.cursor
} else if timed.has_entries_on_show {
  timed.batch?.typed.cursor
} else {
  none
}

view Page() {
  <div
    id="page"
    class="page"
    tabindex="-1"
    on.keydown={if drill.screen == :round or timed.is_playing { take_key(event) }}
  >
    <Masthead/>
    <main>
      match drill.screen {
        :home => <Home/>
        :round => <RoundScreen/>
        :batch => <BatchScreen/>
        :report => <Report/>
      }
    </main>
    <dialog.ConfirmDialog/>
  </div>
}

fn take_key(event: KeyEvent) {
  command = command_for(event) else return
  if command is :tab(_) and @cursor is none { return }
  event.prevent_default()
  if event.repeat and command != :erase { return }

  // Tab may have left the focus on the masthead, where her next Enter would leave the round.
  Window.focus("page")
  match command {
    :tab(-1) if @cursor == 0 => Window.focus("my-report")
    _ if timed.is_playing => timed.obey(command)
    else => drill.obey(command)
  }
}

// The entries come next after the masthead, but they aren't among the browser's own Tab stops.
fn tab_to_entries(event: KeyEvent) {
  if @cursor is none { return }
  event.prevent_default()
  Window.focus("page")
}

view Masthead() {
  // These buttons keep Enter, Space and Tab, even during a round.
  <header
    class="masthead"
    on.keydown={if event.key is "Enter" | " " | "Tab" { event.stop_propagation() }}
  >
    <button class="plain wordmark" on.click={drill.go_to(:home)}>
      <img src="/icon.svg" alt=""/>"Bib Numbers at a Glance"
    </button>
    if drill.screen != :report {
      <button
        id="my-report"
        class="ghost"
        on.click={drill.go_to(:report)}
        on.keydown.tab={tab_to_entries(event)}
      >
        <Icon name={icons.chart_column}/>"My report"
      </button>
    }
  </header>
}
