import ../drill

pub view StartButton(...button) {
  <button class="primary" on.click={drill.start_round()} ...>
    if drill.past.position() == 0 { "Start a shift" } else { "Carry on with the shift" }
  </button>
}
