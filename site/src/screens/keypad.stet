// A number pad for a touch screen or a mouse, which also shows what a real one's keys do.
import icons { Icon }
import ../drill
import ../rules/bib { Digit }

const digits: List<Digit> = [7, 8, 9, 4, 5, 6, 1, 2, 3, 0]

// These buttons aren't Tab stops, since each has a key of its own.
pub view Keypad() {
  <fieldset class="keypad" aria-label="Keypad" disabled={not drill.can_type}>
    for digit in digits {
      <button
        tabindex="-1"
        class.zero={digit == 0}
        on.click={drill.press(:digit(digit), :number_pad)}
      >
        "{digit}"
      </button>
    }
    <button
      tabindex="-1"
      aria-label="Question mark"
      on.click={drill.press(:question_mark, :number_pad)}
    >
      "?"
    </button>
    <button tabindex="-1" class="erase" aria-label="Erase" on.click={drill.erase()}>
      <Icon name={icons.delete}/>
    </button>
    <button tabindex="-1" class="enter primary" on.click={drill.go_on()}>
      if drill.slot_after_this is none { "Check" } else { "Next bib" }
    </button>
  </fieldset>
  <ul class="hints muted">
    <li><kbd>"Enter"</kbd>" or "<kbd>"Space"</kbd>" ends a bib."</li>
    if drill.round.kind == :photo {
      <li><kbd>"?"</kbd>" or "<kbd>"/"</kbd>" stands for a covered digit."</li>
      <li>"The photo goes as soon as you type."</li>
    }
  </ul>
}
