// The dark frame that holds a photo and its entries, in a round or in a batch.
import ../rules/bib { spell }
import ../rules/draft { Draft }

pub view Viewfinder(children: view(), ...div) {<div class="viewfinder" ...>children()</div>}

// What the frame shows in place of a photo.
pub view Message(children: view(), ...div) {<div class="message" ...>children()</div>}

pub view SlotRow(children: view()) {
  <div class="slots">children()</div>
}

pub view Slot(typed: Draft, at: Int, can_type: Bool, on.choose) {
  entry = spell(typed.slots.get(at) else return)

  <button
    class="plain slot"
    tabindex="-1"
    style.--keys={entry.size}
    aria-label="Entry {at + 1}: {if entry.is_empty() { "empty" } else { entry }}"
    aria-current={if can_type and at == typed.cursor { "true" }}
    on.click={on.choose()}
  >
    {entry}
  </button>
}
