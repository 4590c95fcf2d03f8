import ../drill
import ../timed

pub view UnreadableNotice() {
  if drill.is_unreadable {
    <p class="alert warning" role="status">
      "Your saved shifts couldn't be read, so the drill is starting afresh."
    </p>
  }
  if timed.is_unreadable {
    <p class="alert warning" role="status">
      "Your saved batches couldn't be read, so their list is starting afresh."
    </p>
  }
}
