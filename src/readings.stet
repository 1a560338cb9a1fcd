// Turns a lab's readings of a core into the salt in each layer.

import ./salt { Ppb, layer_mm }

pub type ReadingDepth = Int where 0 <= it
pub type MeasuredPpm = Int where 0 <= it <= 10_000

// The salt that was measured at one depth, in parts per million of the concrete's mass.
pub data Reading { depth_mm: ReadingDepth, ppm: MeasuredPpm }

pub spec fn depths_rise(readings: [Reading]) -> Bool {
  every index in 1..readings.size { readings[index - 1].depth_mm < readings[index].depth_mm }
}

pub fn are_in_order(readings: [Reading]) -> Bool {
  claim result == depths_rise(readings)

  for index in 1..readings.size {
    if readings[index].depth_mm <= readings[index - 1].depth_mm { return false }
  }

  true
}

// True if `ppb` is the salt at a layer's middle, which is 2.5, 7.5, 12.5 mm down and so on. Between
// two readings, it's on the straight line and rounded down. Beyond them all, it's the nearest
// one's.
pub spec fn is_read_from(ppb: Int, readings: [Reading], layer: Int) -> Bool {
  tenths = 50 * layer + 25
  readings.first() is some(first)
    and readings.last() is some(last)
    and (tenths > 10 * first.depth_mm or ppb == 1000 * first.ppm)
    and (tenths < 10 * last.depth_mm or ppb == 1000 * last.ppm)
    and every lower in 1..readings.size {
      (above, below) = (readings[lower - 1], readings[lower])
      (top, bottom) = (10 * above.depth_mm, 10 * below.depth_mm)
      line = 1000 * (above.ppm * (bottom - tenths) + below.ppm * (tenths - top))
      if top <= tenths <= bottom { ppb * (bottom - top) <= line < (ppb + 1) * (bottom - top) }
    }
}

// Returns the salt in each layer of a slab, from the surface down.
pub fn layers(readings: [Reading], thickness_mm: Size) -> List<Ppb> {
  proved require readings.size > 0 and depths_rise(readings)
  claim result.size == thickness_mm.ceil_div(5)
  claim every layer, ppb in result { is_read_from(ppb, readings, layer) }

  List.filled_by(thickness_mm.ceil_div(layer_mm), layer => at_middle(readings, layer))
}

fn at_middle(readings: [Reading], layer: Size) -> Ppb {
  proved require readings.size > 0 and depths_rise(readings)
  claim is_read_from(result, readings, layer)

  // Depths are in half millimetres here.
  middle = (2 * layer + 1) * layer_mm
  next = readings.partition_point(reading => 2 * reading.depth_mm < middle)
  if next == 0 { return 1000 * readings[0].ppm }
  if next == readings.size { return 1000 * readings[next - 1].ppm }

  (above, below) = (readings[next - 1], readings[next])
  (top, bottom) = (2 * above.depth_mm, 2 * below.depth_mm)
  1000 * (above.ppm * (bottom - middle) + below.ppm * (middle - top)) / (bottom - top)
}
