// The options that shape a report, once they've been read. Neither changes any blame.

import ./layout { Layout }

pub data Options {
  count_at: Size? = none,  // --at: the position of the machine where losses are counted
  flicker: Size? = none,   // --flicker: the most seconds that pass as a flicker
}

// The line has the machine that --at names, if it names one.
pub spec fn Options.fit(self, layout: Layout) -> Bool { (@count_at else 0) < layout.machines.size }

// The position of the machine where losses are counted. Without --at, that's the last.
pub fn Options.counted(self, layout: Layout) -> Size { @count_at else (layout.machines.size - 1) }
