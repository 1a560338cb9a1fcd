// The salt on one cell's surface and in the concrete below it.
//
// Salt is counted in parts per billion of one layer's mass. Whole numbers keep the books exact,
// since what one layer loses is just what the next one gains.

export const layer_mm = 5

// One part per billion of a layer of concrete that weighs 2,400 kg a cubic metre.
pub const ug_per_m2_in_ppb = 12

// Concrete whose pores are full of brine holds about 1% salt, so more on top soaks in no faster.
const saturated = 10_000_000

// A rate is the share of the difference between two layers that crosses in a step, out of this.
const whole = 1 << 24

// At a higher rate, a step would overshoot.
const max_rate = whole / 4

pub type Ppb = Int where 0 <= it <= saturated
pub type Percent = Int where 0 <= it <= 100
type Rate = Int where 0 <= it <= max_rate
type Amount = Int where it >= 0

pub type Salt { pub readonly loose: Amount, pub readonly layers: List<Ppb> } where layers.size > 0
  // **Sealing.** Nothing but cutting out concrete takes salt from inside it, and only a
  // measurement corrects how much there is.
  claim every method except [cut_out, measure] { @layers.sum() >= old @layers.sum() }

pub fn Salt.new(thickness_mm: Size) -> Salt {
  require thickness_mm > 0

  Salt { loose: 0, layers: List.filled(thickness_mm.ceil_div(layer_mm), 0) }
}

pub fn Salt.deposit(edit self, amount: Size) { @loose += amount }

// Takes a share of the loose salt off the surface.
pub fn Salt.sweep(edit self, share: Percent) {
  claim @layers == old @layers

  @loose -= @loose * share / 100
}

// Replaces the concrete down to a depth, rounded up to a whole layer, with some that has no salt.
pub fn Salt.cut_out(edit self, depth_mm: Size) {
  claim @loose == 0 and @layers.size == old @layers.size
  claim every index, ppb in @layers {
    ppb == if index * layer_mm < depth_mm { 0 } else { (old @layers)[index] }
  }

  @loose = 0
  @layers[..min(depth_mm.ceil_div(layer_mm), @layers.size)].fill(0)
}

// Replaces the salt in every layer with what was measured.
pub fn Salt.measure(edit self, layers: [Ppb]) {
  require layers.size == @layers.size
  claim @layers == layers and @loose == old @loose

  @layers.copy_from(layers)
}

// Lets salt diffuse for a month, by Fick's law. A sealer blocks a share of what would enter.
pub fn Salt.soak(edit self, diffusion_mm2_per_year: Size, blocked: Percent) {
  claim @loose + @layers.sum() == old (@loose + @layers.sum())
  claim if blocked == 100 { @layers.sum() == old @layers.sum() }

  monthly_rate = diffusion_mm2_per_year * whole / (12 * layer_mm * layer_mm)
  steps = monthly_rate.ceil_div(max_rate)
  for _ in 0..steps {
    rate = monthly_rate / steps

    // The surface is only half a layer from the top layer's middle, so salt crosses twice as fast.
    excess = max(min(@loose, saturated) - @layers[0], 0)
    entering = crossing(2 * excess, rate) * (100 - blocked) / 100
    @loose -= entering
    diffuse(edit @layers, entering, rate)
  }
}

fn diffuse(edit layers: [Ppb], entering: Ppb, rate: Rate) {
  require layers.size > 0
  claim layers.sum() == old layers.sum() + entering

  var from_above: Int = entering
  for index in 0..layers.size - 1 {
    invariant layers.sum() + from_above == old layers.sum() + entering

    to_below = crossing(layers[index] - layers[index + 1], rate)
    layers[index] += from_above - to_below
    from_above = to_below
  }

  layers[layers.size - 1] += from_above
}

fn crossing(difference: Int, rate: Rate) -> Int { difference * rate / whole }

// True if `ppb` is the salt at a depth. The layers' middles are 2.5, 7.5, 12.5 mm down and so on.
// Between two, it's less than 1 ppb off the straight line. Beyond them all, it's the nearest one's.
pub spec fn is_salt_at(ppb: Int, layers: [Ppb], depth_mm: Int) -> Bool {
  opaque

  tenths = 10 * depth_mm
  layers.size > 0
    and (tenths > 25 or ppb == layers[0])
    and (tenths < 50 * layers.size - 25 or ppb == layers[layers.size - 1])
    and every lower in 1..layers.size {
      (top, bottom) = (50 * lower - 25, 50 * lower + 25)
      line = layers[lower - 1] * (bottom - tenths) + layers[lower] * (tenths - top)
      if top <= tenths <= bottom { line - 50 < 50 * ppb < line + 50 }
    }
}

// Returns the salt at a depth, on a straight line between the middles of the two nearest layers.
pub fn Salt.at_depth(self, depth_mm: Size) -> Ppb {
  claim is_salt_at(result, @layers, depth_mm)

  // These are in half millimetres, below the top layer's middle.
  offset = max(2 * depth_mm - layer_mm, 0)
  span = 2 * layer_mm

  above = @layers[offset / span]
  below = @layers[min(offset / span + 1, @layers.size - 1)]
  above + (below - above) * (offset % span) / span
}
