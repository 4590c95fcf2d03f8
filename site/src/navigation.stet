// Which screen is on show.

pub type Screen = home | round | batch | report

pub var screen = Screen.home

// A round or a batch that's left unfinished doesn't count.
pub fn go_to(next: Screen) {
  @screen = next

  // After a long review, the next photo would otherwise be flashed above the top of a phone.
  Window.scroll("html", 0, 0)
}
