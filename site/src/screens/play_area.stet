// The layout that a round and a batch share.

pub view PlayArea(children: view()) {
  <section class="round">children()</section>
}

// This is beside the viewfinder, or below it on an upright phone.
pub view Sidebar(children: view()) {
  <aside>children()</aside>
}
