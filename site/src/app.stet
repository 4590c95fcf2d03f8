import icons { Icon }
import widgets/dialog
import ./drill
import ./keys { command_for }
import ./navigation
import ./screens/batch { BatchScreen }
import ./screens/home { Home }
import ./screens/report { Report }
import ./screens/round { RoundScreen }
import ./timed

// She starts over only once she has said yes. Only that, handing in a round and finishing a batch
// write to storage.
claim before drill.start_over() { dialog.confirm returned true }
claim before timed.start_over() { dialog.confirm returned true }

claim never uses Storage.set except [
  drill.start_over,
  drill.hand_in,
  timed.start_over,
  timed.finish,
]

type Game = drill | batch

// `cursor` is the entry that she's in, or none if there are no entries on show.
data KeyOwner { game: Game, cursor: Int? }

// This is none when the keys are the browser's.
live key_owner: KeyOwner? = match navigation.screen {
  :round => KeyOwner { game: :drill, cursor: drill.cursor }
  :batch if timed.is_playing => KeyOwner { game: :batch, cursor: timed.cursor }
  else => none
}

view Page() {
  <div id="page" class="page" tabindex="-1" on.keydown={take_key(event)}>
    <Masthead/>
    <main>
      match navigation.screen {
        :home => <Home/>
        :round => <RoundScreen/>
        :batch => <BatchScreen/>
        :report => <Report/>
      }
    </main>
    <dialog.ConfirmDialog/>
  </div>
}

fn take_key(event: KeyEvent) {
  owner = @key_owner else return
  command = command_for(event) else return
  if command is :tab(_) and owner.cursor is none { return }
  event.prevent_default()
  if event.repeat and command != :erase { return }

  // Tab may have left the focus on the masthead, where her next Enter would leave the round.
  Window.focus("page")
  match owner.game {
    _ if command == :tab(-1) and owner.cursor == 0 => Window.focus("my-report")
    :drill => drill.obey(command)
    :batch => timed.obey(command)
  }
}

// The entries come next after the masthead, but they aren't among the browser's own Tab stops.
fn tab_to_entries(event: KeyEvent) {
  if @key_owner?.cursor is none { return }
  event.prevent_default()
  Window.focus("page")
}

view Masthead() {
  // These buttons keep Enter, Space and Tab, even during a round.
  <header
    class="masthead"
    on.keydown={if event.key is "Enter" | " " | "Tab" { event.stop_propagation() }}
  >
    <button class="plain wordmark" on.click={navigation.go_to(:home)}>
      <img src="/icon.svg" alt=""/>"Bib Numbers at a Glance"
    </button>
    if navigation.screen != :report {
      <button
        id="my-report"
        class="ghost"
        on.click={navigation.go_to(:report)}
        on.keydown.tab={tab_to_entries(event)}
      >
        <Icon name={icons.chart_column}/>"My report"
      </button>
    }
  </header>
}
