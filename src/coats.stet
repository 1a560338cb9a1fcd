// The coats of sealer on one cell. Each wears on its own, and the one that blocks most protects it.

import ./calendar { Years, max_years }
import ./salt { Percent }

// When it's new, a sealer blocks this share of the salt that would enter. It wears evenly to
// nothing over its life. Of a cell's coats, only the one that then blocks most counts.
pub data Sealer { blocks_percent: Percent, life_years: Years }

type Month = Int where 0 <= it <= 12 * max_years

// A coat, and the month when it went on. Only proofs keep these.
pub spec data Coat { sealer: Sealer, since: Int }

// What's left of a coat that wears evenly, rounded up. It's 0 or less once the coat has worn away.
pub spec fn Coat.percent_in(self, month: Int) -> Int {
  opaque

  life = 12 * @sealer.life_years
  (@sealer.blocks_percent * (@since + life - month)).ceil_div(life)
}

// A coat blocks more than `percent` until it has lost all the rest.
proof fn wears_evenly(coat: Coat, percent: Int, month: Int) {
  require percent >= 0 and month >= coat.since

  spec life = 12 * coat.sealer.life_years
  spec blocks = coat.sealer.blocks_percent
  claim (coat.percent_in(month) > percent)
    == (percent < blocks and month < coat.since + life - percent * life / blocks)
}

// A plan may pile up any number of coats, so this keeps only when each percent of protection ends.
pub type Coats {
  pub readonly month: Month = 0,
  // Some coat blocks more than `p` percent until month `ends[p]`. Ends that have come are dropped.
  ends: List<i16> = [],
  pub readonly applied: ProofOnly<List<Coat>> = proof_only([]),
} where ends.size <= 100
  claim if @ends.last() is some(end) { end > @month }
  claim every percent: Size, later: Int {
    if later >= @month {
      lasts(@ends, percent, later) == blocks_over(@applied, percent, later)
    }
  }

spec fn lasts(ends: [i16], percent: Int, month: Int) -> Bool {
  0 <= percent < ends.size and month < ends[percent]
}

spec fn blocks_over(coats: [Coat], percent: Int, month: Int) -> Bool {
  opaque

  coats.any(coat => coat.percent_in(month) > percent)
}

pub fn Coats.new() -> Coats { Coats {} }

pub fn Coats.blocked_percent(self) -> Percent {
  // **Coats.** It's what the best coat blocks this month, so none is lost and none add up.
  claim every coat in @applied { coat.percent_in(@month) <= result }
  claim result == 0 or @applied.any(coat => coat.percent_in(@month) == result)

  prove not blocks_over(@applied, @ends.size, @month)
  prove if @ends.size > 0 { blocks_over(@applied, @ends.size - 1, @month) }
  @ends.size
}

pub fn Coats.add(edit self, sealer: Sealer) {
  claim @month == old @month and @applied == old @applied + [Coat { sealer, since: @month }]

  @ends.grow_to(sealer.blocks_percent, 0)
  prolong(edit @ends[..sealer.blocks_percent], @month, sealer.life_years)
  spec added = Coat { sealer, since: @month }
  prove every percent: Size, later: Int {
    if later >= @month {
      lasts(@ends, percent, later)
        == (lasts(old @ends, percent, later) or added.percent_in(later) > percent)
    }
  } by {
    wears_evenly(added, percent, later)
  }

  @applied = proof_only(@applied + [added])
}

// Puts off each end to when a new coat of `ends.size` percent loses that percent, if that's later.
// It's in fixed point and narrow types so that it vectorizes. Dividing is about ten times slower.
simd fn prolong(edit ends: [i16], now: Month, life_years: Years) {
  require ends.size <= 100

  spec months = 12 * life_years
  claim every percent, end in ends {
    end == max((old ends)[percent], now + months - percent * months / ends.size)
  }

  if ends.is_empty() { return }

  life = 12 * life_years
  months_per_percent = u32((life << 14).ceil_div(ends.size))
  worn_away = i16(now + life)
  for percent in 0..ends.size {
    proof fixed_point_is_exact(percent, life, ends.size)
    ends[percent] = max(ends[percent], worn_away - i16((u32(percent) * months_per_percent) >> 14))
  }
}

proof fn fixed_point_is_exact(part: Int, life: Int, whole: Int) {
  require 0 <= part < whole <= 100 and life > 0
  claim (part * (life << 14).ceil_div(whole)) >> 14 == part * life / whole

  spec step = (life << 14).ceil_div(whole)
  prove 16384 * part * life <= part * step * whole <= 16384 * part * life + 10_000
}

pub fn Coats.pass_month(edit self) {
  claim @month == old @month + 1 and @applied == old @applied

  @month += 1
  while @ends.last() is some(end) and end <= @month { @ends.pop() }
}
