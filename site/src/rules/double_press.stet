// A second press or tap mustn't skip what the first one brought up.

// So whatever comes up is held for this long. A batch holds each photo by its own clock, and
// ../hold.stet holds the rest.
pub const hold_time = 400ms
