// A tube: one piece of glass, with its own electrodes and the discharge between them.
import shading { Vec2 }
import ./charge { Charges, Share, Voltage }
import ./flasher { Beat, Flasher }
import ./gas { Gas }
import ./glass { Glass, Link }
import ./glasswork
import ./laws
import ./spark { Spark }
import ./starter

part proofs/tube

pub const ticks_per_second = 120

pub type Milliamps = Int where 0 <= it <= 120

// Charge enters at the anode, and leaves at the cathodes.
pub type Pole = anode | cathode

pub const most_cathodes = 8

// There's a spark for each link. An electrode is the cell that it's clipped to. The anode is none
// if it hangs loose, and one cathode hangs loose if there are none on the glass. The cathodes are
// in the order of their beats.
pub type Tube {
  pub readonly glass: Glass,
  pub readonly charges: Charges,
  pub readonly sparks: List<Spark>,
  pub readonly anode: Size? = none,
  pub readonly cathodes: List<Size> = [],
  pub readonly flasher: Flasher = :off,
  pub readonly ticks_into_round: Size = 0,
}
  // No part of a tube is sealed off from the rest, so gas that's sealed off is in another tube.
  claim @glass.is_one_piece()
  claim @charges.stored.size == @glass.cells.size and @sparks.size == @glass.links.size
  claim if @anode is some(cell) { cell < @glass.cells.size }
  claim can_be_cathodes(@cathodes, @glass.cells.size)
  claim @ticks_into_round == 0 or @ticks_into_round < (@cathodes.size + 1) * @flasher.beat_ticks

// Whether there are few enough, and each has a cell of the glass to itself.
pub fn can_be_cathodes(cells: [Size], cell_count: Size) -> Bool {
  cells.size <= most_cathodes
    and cells.all(cell => cell < cell_count and cells.count(other => other == cell) == 1)
}

// Whether it's dark, holds no charge and has nothing on its books.
pub spec fn Tube.is_new(self) -> Bool {
  @charges.entered == 0
    and @charges.left == 0
    and (every stored in @charges.stored { stored == 0 })
    and (every spark in @sparks { not spark.is_lit() })
}

// A new tube isn't connected.
pub fn Tube.new(take glass: Glass) -> Tube {
  proved require glass.is_one_piece()
  claim result.is_new() and identical(result.glass, old glass)

  Tube { charges: Charges(glass.cells.size), sparks: List.filled(glass.links.size, Spark()), glass }
}

pub fn Tube.wired(
  take glass: Glass,
  anode: Size?,
  cathodes: [Size],
  flasher: Flasher = :off,
) -> Tube {
  proved require glass.is_one_piece() and can_be_cathodes(cathodes, glass.cells.size)
  claim is_permutation(result.cathodes, cathodes) and result.is_in_order()

  var tube = Tube(glass)
  tube.set_flasher(flasher)
  tube.clip_anode(anode)
  tube.clip_cathodes(cathodes)
  tube
}

// Glass that has been cut or welded burns on with the charge and the sparks that it had. Any cells
// and links that come after those are new, and so are empty and dark. It starts a new round.
pub fn Tube.remade(
  take glass: Glass,
  take stored: List<Voltage>,
  take sparks: List<Spark>,
  anode: Size?,
  cathodes: [Size],
  flasher: Flasher,
) -> Tube {
  proved require glass.is_one_piece() and can_be_cathodes(cathodes, glass.cells.size)
  require stored.size <= glass.cells.size and sparks.size <= glass.links.size
  claim result.charges.entered == old stored.sum() and result.charges.left == 0
  claim is_permutation(result.cathodes, cathodes) and result.is_in_order()

  stored.grow_by(glass.cells.size - stored.size, 0)
  sparks.grow_by(glass.links.size - sparks.size, Spark())
  var tube = Tube { glass, charges: Charges.holding(stored), sparks, flasher }
  tube.clip_anode(anode)
  tube.clip_cathodes(cathodes)
  tube
}

// A tube like this one in another place. It's dark and empty, since only a supply gives charge.
pub fn Tube.twin(self, shift: Vec2) -> Tube {
  Tube {
    ..self,
    glass: @glass.shifted(shift),
    charges: Charges(@glass.cells.size),
    sparks: List.filled(@sparks.size, Spark()),
  }
}

pub fn Tube.clip_anode(edit self, cell: Size?) {
  require if cell is some(index) { index < @glass.cells.size }
  claim @is_in_order()

  @anode = cell
  @start_round()
}

pub fn Tube.clip_cathodes(edit self, cells: [Size]) {
  proved require can_be_cathodes(cells, @glass.cells.size)
  claim is_permutation(@cathodes, cells) and @is_in_order()

  (@cathodes, @ticks_into_round) = (cells, 0)
  @start_round()
}

pub fn Tube.set_flasher(edit self, flasher: Flasher) {
  (@flasher, @ticks_into_round) = (flasher, 0)
}

// The cathode that's the fewest links from the anode goes first. A tie goes to the earlier cell.
pub spec fn Tube.is_in_order(self) -> Bool {
  steps = steps_from_anode(@glass, @anode)
  every k in 1..@cathodes.size {
    (earlier, later) = (@cathodes[k - 1], @cathodes[k])
    steps[earlier] < steps[later] or (steps[earlier] == steps[later] and earlier < later)
  }
}

fn Tube.start_round(edit self) {
  claim identical(self, Tube { ..old self, cathodes: @cathodes, ticks_into_round: 0 })
  claim is_permutation(@cathodes, old @cathodes) and @is_in_order()

  steps = steps_from_anode(@glass, @anode)
  @cathodes.sort_by(cell => (steps[cell], cell))
  @ticks_into_round = 0
}

// While the anode is loose, every cell ties.
fn steps_from_anode(glass: Glass, anode: Size?) -> List<Size> {
  claim result.size == glass.cells.size

  start = anode else return List.filled(glass.cells.size, 0)
  glasswork.steps_from(glass, start).map(steps => steps else panic("a tube is all in one piece"))
}

pub fn Tube.beat(self) -> Beat {
  claim match result {
    :steady => @flasher == :off
    :cathode(cell) => any k, clipped in @cathodes { clipped == cell and laws.has_beat(self, k) }
    :rest => laws.is_resting(self)
  }

  if @flasher == :off { return :steady }
  if @anode is none { return :rest }
  if @cathodes.get(@ticks_into_round / @flasher.beat_ticks) is some(cell) {
    :cathode(cell)
  } else {
    :rest
  }
}

// The cathodes that charge may leave by in this beat.
pub fn Tube.outlets(self) -> List<Size> {
  claim every cell: Size { result.has(cell) == laws.is_outlet(self, cell) }

  if @beat() is :cathode(cell) { [cell] } else { @cathodes }
}

pub fn Tube.move_cell(edit self, cell: Size, to: Vec2) { @glass.move_cell(cell, to) }

pub fn Tube.pump(edit self, cell: Size, share: Share) { @glass.pump(cell, share) }

pub fn Tube.flush(edit self, cell: Size, kind: Gas, share: Share) {
  @glass.flush(cell, kind, share)
}

// Moves on by one tick. The gas lights or fades, charge crosses what's lit, the gas spreads, and
// the flasher counts. `touched` lists the cells that are under a finger.
pub fn Tube.tick(edit self, limit: Milliamps, touched: [Size] = []) {
  claim laws.obeys(old self, self, limit)
  claim every k, link in old @glass.links {
    laws.link_burns(old self, self, k, touched.has(link.a) or touched.has(link.b))
  }

  @excite(touched)
  @conduct(limit, @shares())
  @glass.diffuse()
  if @flasher != :off {
    @ticks_into_round = (@ticks_into_round + 1) % ((@cathodes.size + 1) * @flasher.beat_ticks)
  }
}

fn Tube.excite(edit self, touched: [Size]) {
  claim identical(self, Tube { ..old self, sparks: @sparks })
  claim laws.lights_only_past_threshold(old self, self)
  claim every k, link in @glass.links {
    laws.link_burns(old self, self, k, touched.has(link.a) or touched.has(link.b))
  }

  for k, link in @glass.links {
    is_touched = touched.has(link.a) or touched.has(link.b)
    @sparks[k].excite(@charges.across(link.a, link.b), @glass.threshold(link), is_touched)
  }
}

fn Tube.shares(self) -> List<Share> {
  List.filled_by(@sparks.size, k => @sparks[k].share(@glass.pressure(@glass.links[k])))
}

// Each sweep feeds the anode, hops charge across every lit link, and drains the outlets.
fn Tube.conduct(edit self, limit: Milliamps, shares: [Share]) {
  require shares.size == @sparks.size
  proved require every k in 0..shares.size { @sparks[k].is_lit() or shares[k] == 0 }
  claim laws.every_cell_balances(old self, self) and laws.empties_outlets(old self, self)
  claim laws.keeps_limit(old self, self, limit) and laws.never_stalls(old self, self, limit)
  claim spares_cut_off_cells(old self, self) and keeps_glow(old self, self, shares)

  // A long tube gets more sweeps, or its far end would starve while it fills.
  sweeps = 2 * max(32, shares.size / 6)
  portion = if @beat() == :rest { 0 } else { limit * spark.milliamp / sweeps }
  voltage = starter.voltage_for(self)
  outlets = @outlets()
  var carried = List.filled(shares.size, 0)
  for sweep in 0..sweeps {
    invariant is_fed(old self, self, sweep * portion, voltage)
    invariant is_carried(old self, self, shares, carried)
    invariant sweep == 0 or laws.empties_outlets(old self, self)

    if @anode is some(cell) { @charges.feed(cell, portion, voltage) }

    // Every other sweep runs backward, so that no branch is always first in line at a fork.
    hop_along(edit @charges, @glass.links, shares, edit carried, is_backward: sweep % 2 == 1)
    @charges.drain_all(outlets)
  }

  for k, amount in carried { @sparks[k].carry(amount) }
  prove @sparks.map(state => state.carried) == carried
  proof laws.cells_let_out_what_left(old self, self)
}

// Hops once across each link that conducts, and adds what it passed to `carried`.
fn hop_along(
  edit charges: Charges,
  links: [Link],
  shares: [Share],
  edit carried: List<Int>,
  is_backward: Bool = false,
) {
  proved require links.size == shares.size == carried.size
  proved require every link in links {
    link.a < charges.stored.size and link.b < charges.stored.size
  }

  claim is_hopped(old charges, charges, links, shares, old carried, carried)

  for turn in 0..shares.size {
    k = if is_backward { shares.size - 1 - turn } else { turn }
    spec earlier = carried
    if shares[k] > 0 { carried[k] += charges.hop(links[k].a, links[k].b, shares[k]) }
    proof laws.one_link_carries_more(links, earlier, carried, k)
  }
}
