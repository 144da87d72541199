// What the relay knows of its memory. Once three quarters of the limit is in use, the runtime ends
// whichever connection next needs more, so the hub has to act before that.
import runtime

// With less, there would be little room for breakpoints beside what's set aside below.
pub const least_limit = 128 << 20

// What an event may need while it runs, unless it moves many breakpoints. The largest stop, with a
// line for each tool, takes 21 MiB.
pub const for_event = 24 << 20

// Enough for the game and every tool to have one of the longest lines on its way.
pub const for_lines = 20 << 20

pub fn is_limit_too_low() -> Bool {
  runtime.read(:memory_limit) is some(limit) and limit < least_limit
}

// Returns how many bytes the shared state could grow by before the runtime acts.
pub fn free() -> Int {
  limit = runtime.read(:memory_limit) else return Size.max_items()
  kept = runtime.read(:memory_long_lived) else panic("a runtime that has a limit measures its use")
  limit / 4 * 3 - kept
}
