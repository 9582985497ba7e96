// The books: running totals for open shifts, closed totals, and corrections. The ledger takes each
// bale that it's given as a new one, and closes a shift when it's told to.
import ./bales { Bale, Material, Span, shift_at }

// Kilograms by material.
pub type Totals { kilograms: Map<Material, Int> = Map() }

pub fn Totals.of(self, material: Material) -> Int { @kilograms.get(material) else 0 }

// `named_lines` are those that it names as missing, whose bales the totals may lack.
pub data ClosedShift { totals: Totals, named_lines: List<Size> }

// A bale that arrived after its shift had closed.
pub data Correction { shift: Int, bale: Bale }

pub type Ledger {
  pub readonly shift_length: Span,
  // Shifts close in order, so a shift's number is its index here.
  pub readonly closed: List<ClosedShift> = [],
  pub readonly corrections: List<Correction> = [],
  open: Map<Int, Totals> = Map(),
  pub readonly entered: ProofOnly<List<Bale>> = proof_only([]),
}
  // For each shift and material, the total plus the corrections is the weight of the bales entered.
  claim every shift: Int {
    every material: Material {
      @total(shift, material) + corrected_weight(@corrections, shift, material)
        == weight(@entered, @shift_length, shift, material)
    }
  }
  // A correction is to the shift in which its bale was weighed, and only once that has closed.
  claim every correction in @corrections {
    0 <= correction.shift < @closed.size
      and correction.shift == shift_at(correction.bale.weighed_at, @shift_length)
  }
  // Closed totals never change, and nor do corrections.
  claim every method { (old self).is_kept_by(self) }

pub spec fn Ledger.is_kept_by(self, later: Ledger) -> Bool {
  later.shift_length == @shift_length
    and later.closed.size >= @closed.size
    and @corrections.is_prefix_of(later.corrections)
    and every shift, closed in @closed { identical(later.closed[shift], closed) }
}

// When the oldest open shift ends.
pub spec fn Ledger.next_end(self) -> Int { (@closed.size + 1) * @shift_length }

// What those of `bales` weigh that are of one shift and one material.
pub spec fn weight(bales: [Bale], shift_length: Span, shift: Int, material: Material) -> Int {
  bales.sum(bale => {
    is_in_shift = shift_at(bale.weighed_at, shift_length) == shift
    if is_in_shift and bale.material == material { bale.kilograms } else { 0 }
  })
}

pub spec fn corrected_weight(corrections: [Correction], shift: Int, material: Material) -> Int {
  corrections.sum(correction => {
    bale = correction.bale
    if correction.shift == shift and bale.material == material { bale.kilograms } else { 0 }
  })
}

pub fn Ledger.new(shift_length: Span) -> Ledger { Ledger { shift_length } }

// A shift's total without its corrections, whether it's closed or still open.
pub fn Ledger.total(self, shift: Int, material: Material) -> Int {
  if @closed.get(shift) is some(closed) { return closed.totals.of(material) }
  if @open.get(shift) is some(totals) { totals.of(material) } else { 0 }
}

// The same, for all materials together.
pub fn Ledger.whole_total(self, shift: Int) -> Int {
  Material.all.sum(material => @total(shift, material))
}

// Adds a bale to its shift's total or, if that's closed, records a correction.
pub fn Ledger.enter(edit self, bale: Bale) {
  claim @entered == old @entered + [bale]
  claim identical(@closed, old @closed)
  claim if shift_at(bale.weighed_at, @shift_length) >= @closed.size {
    @corrections == old @corrections
  } else {
    @corrections.size == old @corrections.size + 1 and @corrections.last()?.bale == bale
  }

  shift = shift_at(bale.weighed_at, @shift_length)
  if shift < @closed.size {
    @corrections.push(Correction { shift, bale })
  } else {
    edit totals = @open.get_or_insert(shift, Totals {})
    totals.kilograms.get_or_insert(bale.material, 0) += bale.kilograms
  }

  @entered = proof_only(@entered + [bale])
}

// Closes the oldest open shift.
pub fn Ledger.close_next(edit self, take named_lines: List<Size>) {
  claim @closed.size == old @closed.size + 1
  claim @closed[old @closed.size].named_lines == old named_lines
  claim @entered == old @entered and @corrections == old @corrections

  totals = @open.swap_remove(@closed.size) else Totals {}
  @closed.push(ClosedShift { totals, named_lines })
}
