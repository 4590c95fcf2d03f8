// Hears her leave the window, which pauses a flashed photo or a batch.

// Another window can take the focus and hide the photo while this tab still counts as showing.
pub fn wait_until_away() { await Window.wait_for(["blur", "visibilitychange"]) }
