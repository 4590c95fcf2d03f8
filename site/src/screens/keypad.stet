// A number pad for a touch screen or a mouse, which also shows what a real one's keys do.
import icons { Icon }
import ../keys { Command }
import ../rules/bib { Digit }

const digits: List<Digit> = [7, 8, 9, 4, 5, 6, 1, 2, 3, 0]

// These buttons aren't Tab stops, since each has a key of its own. `children` are more hints.
pub view Keypad(can_type: Bool, enter_label: Str, on.command: Command, children: view()) {
  <fieldset class="keypad" aria-label="Keypad" disabled={not can_type}>
    for digit in digits {
      <button
        tabindex="-1"
        class.zero={digit == 0}
        on.click={on.command(:press(:digit(digit), :number_pad))}
      >
        "{digit}"
      </button>
    }
    <button
      tabindex="-1"
      aria-label="Question mark"
      on.click={on.command(:press(:question_mark, :number_pad))}
    >
      "?"
    </button>
    <button tabindex="-1" class="erase" aria-label="Erase" on.click={on.command(:erase)}>
      <Icon name={icons.delete}/>
    </button>
    <button tabindex="-1" class="enter primary" on.click={on.command(:go_on)}>{enter_label}</button>
  </fieldset>
  <ul class="hints muted">
    <li><kbd>"Enter"</kbd>" or "<kbd>"Space"</kbd>" ends a bib."</li>
    children()
  </ul>
}

pub view CoverHint() {
  <li><kbd>"?"</kbd>" or "<kbd>"/"</kbd>" stands for a covered digit."</li>
}
