// A piece of sealed glass and the gas in it, as a row of cells that may branch and meet again.
import json { Json }
import shading { Vec2 }
import ./charge { Share }
import ./gas { Gas, Mix }
import ./joining { are_joined }

// Paint hides a cell's light, as between the letters of a word. It changes nothing inside.
pub data Cell { at: Vec2, mix: Mix, is_painted: Bool = false }
pub Cell is Json

// An opening between two cells, which gas and charge can cross.
pub data Link { a: Size, b: Size } where a != b
pub Link is Json

pub type Glass { pub readonly cells: List<Cell> = [], pub readonly links: List<Link> = [] }
  claim every link in @links { link.a < @cells.size and link.b < @cells.size }

pub fn Glass.new() -> Glass { Glass {} }

// How much of one gas is inside.
pub spec fn Glass.total(self, kind: Gas) -> Int { @cells.sum(cell => Int(cell.mix.amount(kind))) }

// Whether no cell is sealed off from any other.
pub spec fn Glass.is_one_piece(self) -> Bool { joining.are_all_joined(@links, @cells.size) }

// Whether the cells before this one are all joined, and so are the rest.
pub spec fn Glass.is_two_pieces(self, offset: Int) -> Bool {
  joining.are_all_joined(@links, offset)
    and every cell in offset..@cells.size { are_joined(@links, offset, cell) }
}

// Returns the new cell's index.
pub fn Glass.add_cell(edit self, cell: Cell) -> Size {
  @cells.push(cell)
  @cells.size - 1
}

// Opens one cell into another, unless they're the same cell or already open to each other.
pub fn Glass.join(edit self, a: Size, b: Size) {
  require a < @cells.size and b < @cells.size
  claim are_joined(@links, a, b)

  if a == b or @links.has(Link { a, b }) or @links.has(Link { a: b, b: a }) { return }
  @links.push(Link { a, b })
}

// Adds all of another piece's cells and links, and returns the index of the first of those cells.
pub fn Glass.absorb(edit self, other: Glass) -> Size {
  claim every kind: Gas { @total(kind) == old @total(kind) + other.total(kind) }
  claim result == old @cells.size and identical(@cells, old @cells + other.cells)
  claim @links.size == old @links.size + other.links.size and (old @links).is_prefix_of(@links)
  claim every k, link in other.links {
    moved = @links[old @links.size + k]
    moved.a == link.a + result and moved.b == link.b + result
  }

  claim if old @is_one_piece() and other.is_one_piece() { @is_two_pieces(result) }

  offset = @cells.size
  @cells.extend(other.cells)
  for link in other.links { @links.push(Link { a: link.a + offset, b: link.b + offset }) }

  // The other piece's cells are joined here as they were there.
  spec moved = range_list(0, other.cells.size).map(cell => Size(cell + offset))
  prove every cell in offset..@cells.size {
    if other.is_one_piece() { are_joined(@links, offset, cell) }
  } by {
    joining.stay_joined(other.links, @links, moved, 0, cell - offset)
  }

  offset
}

// A link lights at the threshold of the harder of its two cells.
pub fn Glass.threshold(self, link: Link) -> Int {
  require link.a < @cells.size and link.b < @cells.size

  max(@cells[link.a].mix.threshold(), @cells[link.b].mix.threshold())
}

// A link conducts no better than the emptier of its two cells.
pub fn Glass.pressure(self, link: Link) -> Size {
  require link.a < @cells.size and link.b < @cells.size

  min(@cells[link.a].mix.pressure(), @cells[link.b].mix.pressure())
}

// Lets the gas spread for one tick.
pub fn Glass.diffuse(edit self) {
  claim every kind: Gas { @total(kind) == old @total(kind) }

  for link in @links {
    var a = @cells[link.a].mix, b = @cells[link.b].mix
    gas.mingle(edit a, edit b)
    @cells[link.a].mix = a
    @cells[link.b].mix = b
  }
}

pub fn Glass.shifted(self, shift: Vec2) -> Glass {
  Glass { cells: @cells.map(cell => Cell { ..cell, at: cell.at + shift }), links: @links }
}

pub fn Glass.move_cell(edit self, cell: Size, to: Vec2) {
  require cell < @cells.size

  @cells[cell].at = to
}

pub fn Glass.pump(edit self, cell: Size, share: Share) {
  require cell < @cells.size

  @cells[cell].mix.pump(share)
}

pub fn Glass.flush(edit self, cell: Size, kind: Gas, share: Share) {
  require cell < @cells.size

  @cells[cell].mix.flush(kind, share)
}
