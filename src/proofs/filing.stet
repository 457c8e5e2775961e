// The lemma behind the limit on what's waiting to be made up.
part of filing

proof fn smaller_total(low: [Setting], high: [Setting]) {
  claim if low.size == high.size
      and (every i in 0..low.size { low[i].correction <= high[i].correction }) {
    total_correction(low) <= total_correction(high)
  }

  if low.size == high.size and low.size > 0 {
    smaller_total(low[..low.size - 1], high[..high.size - 1])
  }
}
