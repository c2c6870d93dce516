// The charge in one tube. Every cell has the same capacitance, so the charge that a cell stores is
// also its voltage. Other modules can only move charge through these methods, so the books balance
// whatever they do.

// The supply usually pushes no higher than this, and its other electrode is held at zero.
pub const supply_voltage = 600_000

// It may go this high to start a tube that has stalled. That's more than a threshold for each link
// of the longest tube.
pub const starting_voltage = 8_000_000

pub type Voltage = Int where 0 <= it <= starting_voltage

// A fraction, in parts of `whole`.
pub const whole = 4096
pub type Share = Int where 0 <= it <= whole

// What has entered at one electrode is what has left at the other, plus what's stored on the way.
pub type Charges {
  pub readonly stored: List<Voltage>,
  pub readonly entered: Int = 0,
  pub readonly left: Int = 0,
}
  claim @entered == @left + @stored.sum()

pub fn Charges.new(cell_count: Size) -> Charges { Charges { stored: List.filled(cell_count, 0) } }

// Cells that come from another tube bring their charge, which is the first entry in the books.
pub fn Charges.holding(take stored: List<Voltage>) -> Charges {
  Charges { entered: stored.sum(), stored }
}

// How far apart two cells' voltages are.
pub fn Charges.across(self, a: Size, b: Size) -> Voltage {
  require a < @stored.size and b < @stored.size
  claim result == max(@stored[a], @stored[b]) - min(@stored[a], @stored[b])

  (@stored[a] - @stored[b]).abs()
}

// Passes a share of the difference between two cells to the one with the lower voltage. Returns how
// much went from a to b, which is negative if it went the other way.
pub fn Charges.hop(edit self, a: Size, b: Size, share: Share) -> Int {
  require a < @stored.size and b < @stored.size and a != b
  spec drop = old @stored[a] - old @stored[b]
  claim result == drop * share / whole
  claim if drop >= 0 { 0 <= result <= drop } else { drop <= result <= 0 }
  claim @stored[a] == old @stored[a] - result and @stored[b] == old @stored[b] + result
  claim every other in 0..@stored.size {
    other == a or other == b or @stored[other] == (old @stored)[other]
  }

  moved = (@stored[a] - @stored[b]) * share / whole
  @stored[a] -= moved
  @stored[b] += moved
  moved
}

// The supply gives all that its limit allows, until the cell reaches the supply's own voltage. It
// takes nothing back from one that's higher.
pub fn Charges.feed(edit self, cell: Size, limit: Size, voltage: Voltage = supply_voltage) {
  require cell < @stored.size
  claim @entered == old @entered + min(limit, max(voltage - old @stored[cell], 0))

  given = min(limit, max(voltage - @stored[cell], 0))
  @stored[cell] += given
  @entered += given
}

// The return electrode takes all that has reached its cell.
pub fn Charges.drain(edit self, cell: Size) {
  require cell < @stored.size
  claim @left == old @left + old @stored[cell] and @stored[cell] == 0

  @left += @stored[cell]
  @stored[cell] = 0
}

pub fn Charges.drain_all(edit self, cells: [Size]) {
  proved require every cell in cells { cell < @stored.size }
  claim @entered == old @entered and @left >= old @left and (@left == old @left or cells.size > 0)
  claim @stored.size == old @stored.size and every cell, stored in @stored {
    stored == (if cells.has(cell) { 0 } else { (old @stored)[cell] })
  }

  for cell in cells { @drain(cell) }
}
