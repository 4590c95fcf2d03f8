// A sample of each kind of slip, marked by the same rules as a real round.
import ../rules/bib { Bib, Digit, Symbol }
import ../rules/diagnosis { Cause, Setting }
import ../rules/marking { mark }
import ./lineup_card { CauseIcon, Lineup }

data Example { key cause: Cause, bib: Bib, typed: List<Digit>, title: Text, lesson: Text }

// These are the bibs in the first screen's photo.
const examples: List<Example> = [
  Example {
    cause: :eyes,
    bib: [:clear(4), :obscured(8), :clear(2), :clear(1)],
    typed: [4, 3, 2, 1],
    title: "Lookalike digits",
    lesson: "That's your eyes. You get a longer look, and more of those digits.",
  },
  Example {
    cause: :memory,
    bib: [:clear(3), :clear(0), :obscured(6), :obscured(5)],
    typed: [3, 6, 0, 5],
    title: "Swapped or lost",
    lesson: "That's your memory. You get shorter bibs or a smaller crowd.",
  },
  Example {
    cause: :fingers,
    bib: [:clear(4), :obscured(8), :clear(2), :clear(1)],
    typed: [5, 8, 2, 1],
    title: "Neighboring keys",
    lesson: "That's your fingers. Plain copying rounds measure them alone.",
  },
  Example {
    cause: :cover,
    bib: [:clear(9), :covered, :clear(7), :clear(3)],
    typed: [9, 5, 7, 3],
    title: "Covered digits",
    lesson: "A question mark is the right answer. A lucky guess earns nothing.",
  },
]

const setting = Setting { kind: :photo, keyboard: :number_pad }

pub view Examples() {
  <ul class="examples">
    for example in examples {
      entry = example.typed.map(digit => Symbol.digit(digit))
      marks = mark([example.bib], [entry], setting.kind, setting.keyboard)
      <li class="panel cause-{example.cause.name}">
        <h2><CauseIcon cause={example.cause}/>{example.title}</h2>
        <Lineup verdict={marks.verdicts[0]} setting={setting}/>
        <p class="muted">{example.lesson}</p>
      </li>
    }
  </ul>
}
