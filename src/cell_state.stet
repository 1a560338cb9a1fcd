// What's in one cell at one moment: its salt, its steel's rust, its crack and its coats. It begins
// from the survey's `Cell`, which never changes, and an `AgingCell` takes it through the years.

import ./coats { Coat, Coats, Sealer }
import ./conditions { Concrete, Steel }
import ./salt { Percent, Ppb, Salt, is_salt_at }
import ./survey { Cell, CrackWidth, Depth }

// A cell is `damaged` once rust has broken its surface away.
pub type Condition = sound | rusting | damaged

// All that an inspection found on one cell.
pub data Found {
  // The salt in each layer. It's empty if none was measured.
  layers_ppb: List<Ppb> = [],
  is_whole: Bool = false,
  is_damaged: Bool = false,
}

pub spec fn Found.joins(self, first: Found, second: Found) -> Bool {
  @is_whole == (first.is_whole or second.is_whole)
    and @is_damaged == (first.is_damaged or second.is_damaged)
}

// Where salt findings overlap, each layer takes the most.
pub fn Found.add(edit self, other: Found) {
  claim @joins(old self, other)

  @layers_ppb.grow_to(other.layers_ppb.size, 0)
  for index, ppb in other.layers_ppb { @layers_ppb[index] = max(@layers_ppb[index], ppb) }
  @is_whole = @is_whole or other.is_whole
  @is_damaged = @is_damaged or other.is_damaged
}

// A crack that's this wide is fully open to salt.
const open_crack_um = 1000

// Steel under dry floor rusts at this share of the rate under a pond, on the damp in the air.
const dry_rust_percent = 25

pub type CellState {
  pub readonly salt: Salt,
  pub readonly cover_mm: Depth,
  pub readonly steel: Steel,
  // The most salt that has been at the steel since the concrete was poured or patched.
  pub readonly peak_ppb: Ppb = 0,
  pub readonly rust_nm: Size = 0,
  concrete: Concrete,
  crack_um: CrackWidth,
  coats: Coats = Coats.new(),
  // True from when an inspection finds it damaged until it's patched.
  pub readonly is_found_damaged: ProofOnly<Bool> = proof_only(false),
}
  // **Threshold.** There's rust exactly if salt has passed it or damage was found, and only salt
  // moves the peak up.
  claim (@rust_nm > 0) == (@peak_ppb > 1000 * @steel.threshold_ppm or @is_found_damaged)
  claim if @is_found_damaged {
    @rust_nm >= 1000 * @steel.breaking_rust_um_per_mm * @cover_mm
  }
  claim every method except [patch, correct] { @is_found_damaged == old @is_found_damaged }
  claim every method {
    @peak_ppb <= old @peak_ppb or @peak_ppb == @salt.at_depth(@cover_mm)
  }
  claim every method { @steel == old @steel and @cover_mm == old @cover_mm }
  // **Sealing.** Only a patch or a finding lessens the salt in the concrete, or undoes rust.
  claim every method except [patch, correct] { @salt.layers.sum() >= old @salt.layers.sum() }
  claim every method except [patch, correct] { @rust_nm >= old @rust_nm }
  // **Coats.** Only a patch removes a coat.
  claim every method except [patch] { (old @coats.applied).is_prefix_of(@coats.applied) }

pub fn CellState.new(
  cell: Cell,
  thickness_mm: Depth,
  concrete: Concrete,
  steel: Steel,
) -> CellState {
  salt = Salt.new(thickness_mm)
  CellState { salt, cover_mm: cell.cover_mm, steel, concrete, crack_um: cell.crack_um }
}

pub fn CellState.condition(self) -> Condition {
  claim (result == :sound) == (@rust_nm == 0)

  if @rust_nm == 0 { return :sound }
  if @rust_nm < @breaking_rust_nm() { :rusting } else { :damaged }
}

fn CellState.breaking_rust_nm(self) -> Size { 1000 * @steel.breaking_rust_um_per_mm * @cover_mm }

// Brings the cell into line with what an inspection found.
pub fn CellState.correct(edit self, found: Found) {
  proved require not @is_found_damaged
  claim @is_found_damaged == found.is_damaged
  claim if found == Found {} { identical(self, old self) }

  // **Findings.** Only a measurement changes the salt or its peak, so none is made up for damage.
  claim if found.layers_ppb.is_empty() {
    @salt.layers == old @salt.layers and @peak_ppb == old @peak_ppb
  } else {
    @salt.layers == found.layers_ppb and is_salt_at(@peak_ppb, found.layers_ppb, @cover_mm)
  }

  claim (@condition() == :damaged)
    == (found.is_damaged
      or (old @condition() == :damaged
        and not found.is_whole
        and @peak_ppb > 1000 * @steel.threshold_ppm))

  claim @salt.loose == old @salt.loose
    and @crack_um == old @crack_um
    and identical(@coats, old @coats)

  half_gone_nm = @breaking_rust_nm() / 2
  if not found.layers_ppb.is_empty() {
    @salt.measure(found.layers_ppb)
    @peak_ppb = @salt.at_depth(@cover_mm)
    if @peak_ppb <= 1000 * @steel.threshold_ppm {
      @rust_nm = 0
    } else if @rust_nm == 0 {
      @rust_nm = half_gone_nm
    }
  }

  if found.is_whole and @condition() == :damaged { @rust_nm = half_gone_nm }
  if found.is_damaged { @rust_nm = max(@rust_nm, @breaking_rust_nm()) }
  @is_found_damaged = proof_only(found.is_damaged)
}

// Ages the cell by a month in which cars leave `new_salt` on it. `wetness` is 100 in a pond.
pub fn CellState.pass_month(edit self, new_salt: Size, wetness: Percent) {
  // **Threshold.** Sound steel begins to rust exactly when the salt at its depth passes it.
  claim if old @rust_nm == 0 {
    (@rust_nm > 0) == (@salt.at_depth(@cover_mm) > 1000 * @steel.threshold_ppm)
  }

  claim @peak_ppb == max(old @peak_ppb, @salt.at_depth(@cover_mm))
  claim @coats.month == old @coats.month + 1

  blocked = @blocked_percent()
  @salt.deposit(new_salt)
  @salt.soak(@diffusion(), blocked)
  @salt.sweep(@concrete.tracked_off_percent)

  @peak_ppb = max(@peak_ppb, @salt.at_depth(@cover_mm))
  if @peak_ppb > 1000 * @steel.threshold_ppm {
    @rust_nm += monthly_rust_nm(@steel, wetness * (100 - blocked) / 100)
  }

  @coats.pass_month()
}

fn monthly_rust_nm(steel: Steel, wetness: Percent) -> Size {
  percent = dry_rust_percent + (100 - dry_rust_percent) * wetness / 100
  (1000 * steel.rust_um_per_year * percent).ceil_div(12 * 100)
}

fn CellState.diffusion(self) -> Size {
  opening = min(@crack_um, open_crack_um)
  @concrete.diffusion_mm2_per_year
    + @concrete.crack_diffusion_mm2_per_year * opening / open_crack_um
}

// A surface that has broken away holds no sealer.
fn CellState.blocked_percent(self) -> Percent {
  if @condition() == :damaged { 0 } else { @coats.blocked_percent() }
}

pub fn CellState.wash(edit self, removes: Percent) {
  claim @salt.layers == old @salt.layers and @rust_nm == old @rust_nm

  @salt.sweep(removes)
}

// Puts on a new coat, over any old ones.
pub fn CellState.seal(edit self, sealer: Sealer) {
  // **Sealing.**
  claim @salt.layers == old @salt.layers and @rust_nm == old @rust_nm
  claim @coats.applied == old @coats.applied + [Coat { sealer, since: @coats.month }]

  @coats.add(sealer)
}

// Cleans the steel, and replaces the concrete around it with some that's uncracked and unsealed.
pub fn CellState.patch(edit self, behind_steel_mm: Size) {
  claim @rust_nm == 0 and @coats.applied.is_empty() and not @is_found_damaged

  @salt.cut_out(@cover_mm + behind_steel_mm)
  (@peak_ppb, @rust_nm, @crack_um) = (0, 0, 0)
  (@coats, @is_found_damaged) = (Coats.new(), proof_only(false))
}
