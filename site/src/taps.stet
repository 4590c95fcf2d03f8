// Puts the taps on the screen's keypad in order. A key can't be typed as a finger goes down, since
// that may be the start of a drag, nor as it comes up, since two thumbs come up in either order.
import ./keys { Command }

// A finger that slides more pixels than this is dragging.
const longest_slide = 15.0

pub data Finger { id: Int, x: F64, y: F64 }

// `finger` has where it went down, and is none once it's up.
data Tap { command: Command, finger: Finger? }

pub type Taps {
  // Those that haven't been typed yet, in the order that they went down.
  waiting: List<Tap> = [],
  // How many have gone down since none was waiting, or since one was called off.
  in_a_row: Int = 0,
}

pub fn Taps.new() -> Taps { Taps {} }

spec fn Taps.commands(self) -> [Command] { @waiting.map(tap => tap.command) }

spec fn Taps.apart_from(self, id: Int) -> [Tap] { @waiting.filter(tap => tap.finger?.id != id) }

pub fn Taps.put_down(edit self, finger: Finger, command: Command) {
  claim @commands() == (old self).commands() + [command]

  @in_a_row = if @waiting.is_empty() { 1 } else { @in_a_row + 1 }
  @waiting.push(Tap { command, finger })
}

pub fn Taps.slide(edit self, to: Finger) {
  claim identical(@apart_from(to.id), (old self).apart_from(to.id))

  at = @place_of(to.id) else return
  from = @waiting[at].finger else return
  if (to.x - from.x).hypot(to.y - from.y) > longest_slide { @call_off(to.id) }
}

pub fn Taps.lift(edit self, id: Int) {
  claim @commands() == (old self).commands()

  if @place_of(id) is some(at) { @waiting[at].finger = none }
}

// If this finger is still down, it will type nothing. Every other tap keeps its turn.
pub fn Taps.call_off(edit self, id: Int) {
  claim identical(@apart_from(id), (old self).apart_from(id))

  at = @place_of(id) else return
  _ = @waiting.remove(at)
  @in_a_row = 0
}

fn Taps.place_of(self, id: Int) -> Int? { @waiting.find_where(tap => tap.finger?.id == id) }

// Whether she's part way through at least this many taps that overlap, with no drag among them.
pub fn Taps.is_run_of(self, count: Int) -> Bool { not @waiting.is_empty() and @in_a_row >= count }

// Takes out the taps that are over, as far as the first finger that's still down.
pub fn Taps.take_finished(edit self) -> List<Command> {
  // No tap is lost, repeated or put out of order.
  claim result + @commands() == (old self).commands()

  // None is typed while its finger is down, and none waits but for a finger that's down.
  claim every at in 0..result.size { (old @waiting)[at].finger is none }
  claim @waiting.is_empty() or @waiting[0].finger is not none

  count = @waiting.find_where(tap => tap.finger is not none) else @waiting.size
  finished = @waiting[..count].map(tap => tap.command)
  @waiting.remove_range(0, count)
  finished
}
