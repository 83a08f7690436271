// The lemmas that an outline's claims are proved from.
part of outline

proof fn peaks_count_false_alarms(all: [Silence], crash: Tick?, cutoff: F64) {
  claim all.filter_map(silence => healthy_peak(silence, crash)).count(peak => peak >= cutoff)
    == all.filter_map(silence => silence.alarm(cutoff)).count(alarm => judge.is_false(alarm, crash))

  if all.size > 0 { peaks_count_false_alarms(all[..all.size - 1], crash, cutoff) }
}

proof fn last_silence_decides(all: [Silence], crash: Tick?, cutoff: F64) {
  require all.size > 0, every i, silence in all { silence.is_broken == (i + 1 < all.size) }

  claim judge.fate(all.filter_map(silence => silence.alarm(cutoff)), crash)
    == last_fate(all[all.size - 1], crash, cutoff)
}
