// The terms that every node shares: bales, time and shifts.

// Milliseconds since the first shift began.
pub type Time = Int where it >= 0

// A length of time, in milliseconds.
pub type Span = Int where it > 0

pub type Kilograms = Int where it > 0
pub type Material = paper | cardboard | plastic | aluminum | steel

// Lines are numbered from 0, and each numbers its own bales from 0 with no gaps. So `line` and
// `number` identify a bale, even if another has the same weight and time.
pub data Bale {
  line: Size,
  number: Size,
  material: Material,
  kilograms: Kilograms,
  weighed_at: Time,
}

// Shifts are numbered from 0 and run back to back. The instant of a changeover is in the new shift.
pub fn shift_at(time: Time, shift_length: Span) -> Int {
  claim result >= 0
  claim result * shift_length <= time < (result + 1) * shift_length

  time / shift_length
}

// Claims, spec functions and the audit work these two out for themselves, so that a slip here
// shows.
pub fn shift_start(shift: Int, shift_length: Span) -> Int { shift * shift_length }
pub fn shift_end(shift: Int, shift_length: Span) -> Int { (shift + 1) * shift_length }

expect shift_at(0, 100) == 0
expect shift_at(99, 100) == 0
expect shift_at(100, 100) == 1
expect shift_start(2, 100) == 200 and shift_end(2, 100) == 300
