// The two kinds of round in a shift.
import json { Json }

// A photo is flashed and then typed from memory. Numbers to copy stay in view.
pub type RoundKind = photo | copying
pub RoundKind is Json
