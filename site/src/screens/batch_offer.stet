import icons { Icon }
import ../timed
import ../rules/dealing { photos_in_batch }
import ../rules/score { bibs_in_batch, pass_mark }

pub view BatchOffer(label: Str = "Start a batch", ...button) {
  <section class="panel offer">
    <div>
      <h2>"Timed batch"</h2>
      <p class="muted">
        "Tag {bibs_in_batch} bibs in {photos_in_batch} photos against the clock, as hard every time. To pass, tag at least {pass_mark} with no wrong tag."
      </p>
    </div>
    <button on.click={timed.start()} ...><Icon name={icons.timer}/>{label}</button>
  </section>
}
