// The photos of a shift side by side, each as a stack with a block for every digit in it.
import ../rules/diagnosis { Cause }
import ../rules/outcome { Outcome }
import ../rules/summary { fates }
import ./dials { seconds_of }

pub view ShiftChart(rounds: List<Outcome>) {
  <section class="shift-chart panel">
    <header>
      <h2>"Photo by photo"</h2>
      <ul class="key">
        <li><span class="block right"></span>"Right"</li>
        for cause in Cause.all {
          <li><span class="block cause-{cause.name}"></span>{cause.label}</li>
        }
      </ul>
    </header>
    <ol>
      for at, round in rounds key at {
        if round.kind == :photo { <Stack photo={round}/> }
      }
    </ol>
    <p class="muted">
      "Each block is a digit. Under each photo are its runners × digits, and its viewing time."
    </p>
  </section>
}

view Stack(photo: Outcome) {
  <li class="photo-stack">
    <div class="blocks" role="img" aria-label="{photo.points} of {photo.possible} digits right">
      for at, fate in fates(photo) key at {
        if fate is some(cause) {
          <span class="block cause-{cause.name}"></span>
        } else {
          <span class="block right"></span>
        }
      }
    </div>
    <b>"{photo.level.crowd()}×{photo.level.bib_length()}"</b>
    <small>{seconds_of(photo.level)}</small>
  </li>
}
