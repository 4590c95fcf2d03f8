// A number pad for a touch screen or a mouse, which also shows what a real one's keys do.
import icons { Icon }
import ../keys { Command }
import ../rules/bib { Digit }
import ../taps { Finger, Taps }

const digits: List<Digit> = [7, 8, 9, 4, 5, 6, 1, 2, 3, 0]

// `children` are more hints.
pub view Keypad(can_type: Bool, enter_label: Str, on.command: Command, children: view()) {
  var taps = Taps()

  // A key that's turned off can still hear a touch, or just one end of it.
  task forget_taps {
    restart on can_type

    @taps = Taps()
  }

  fn type_finished_taps() {
    for command in @taps.take_finished() {
      if not can_type { return }

      // With no click, the focus could stay on the masthead, where Enter would leave the round.
      Window.focus("page")
      on.command(command)
    }
  }

  // A finger that the browser takes over, to scroll or zoom, leaves without coming up. The browser
  // has to be kept from doing that when two thumbs tremble, or when a third tap joins them.
  <fieldset
    class="keypad"
    aria-label="Keypad"
    disabled={not can_type}
    on.pointermove={
      @taps.slide(finger_of(event))
      type_finished_taps()
    }
    on.pointerup={
      @taps.lift(event.id)
      type_finished_taps()
    }
    on.pointerleave={
      @taps.call_off(event.id)
      type_finished_taps()
    }
    on.touchmove={if @taps.is_run_of(2) { event.prevent_default() }}
    on.touchstart={if @taps.is_run_of(3) { event.prevent_default() }}
  >
    for digit in digits {
      <Key
        command={:press(:digit(digit), :number_pad)}
        taps={edit @taps}
        on.command={on.command(value)}
        class.zero={digit == 0}
      >
        "{digit}"
      </Key>
    }
    <Key
      command={:press(:question_mark, :number_pad)}
      taps={edit @taps}
      on.command={on.command(value)}
      aria-label="Question mark"
    >
      "?"
    </Key>
    <Key
      command={:erase}
      taps={edit @taps}
      on.command={on.command(value)}
      class="erase"
      aria-label="Erase"
    >
      <Icon name={icons.delete}/>
    </Key>
    <Key command={:go_on} taps={edit @taps} on.command={on.command(value)} class="enter primary">
      {enter_label}
    </Key>
  </fieldset>
  <ul class="hints muted">
    <li><kbd>"Enter"</kbd>" or "<kbd>"Space"</kbd>" ends a bib."</li>
    children()
  </ul>
}

// This isn't a Tab stop, since it has a real key of its own. A browser makes no click of touches
// that overlap, so a touch is followed from down to up, and its click is both prevented and
// ignored.
view Key(command: Command, edit taps: Taps, on.command: Command, children: view(), ...button) {
  <button
    tabindex="-1"
    on.pointerdown={if is_touch(event) { @taps.put_down(finger_of(event), command) }}
    on.touchend={event.prevent_default()}
    on.click={if not is_touch(event) { on.command(command) }}
    ...
  >
    children()
  </button>
}

fn is_touch(event: PointerEvent) -> Bool { event.touch or event.pen }

fn finger_of(event: PointerEvent) -> Finger {
  Finger { id: event.id, x: event.client_x, y: event.client_y }
}

pub view CoverHint() {
  <li><kbd>"?"</kbd>" or "<kbd>"/"</kbd>" stands for a covered digit."</li>
}
