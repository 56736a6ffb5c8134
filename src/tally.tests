import random

test "a tally is what comparing every pair gives, on either side of a word's edge" (seed: u64) {
  var rng = random.new(seed)
  for size in [0, 1, 63, 64, 65, 128, 200] {
    spans = List.filled_by(size, _ => {
      start = Moment.epoch() + 1h * rng.below(20)
      Span { start, end: start + 1h * rng.between(1, 10) }
    })

    positions = List.filled_by(size, at => at)
    lists = [0.0, 0.02, 0.3, 0.5, 1.0].map(odds => positions.filter(_ => rng.chance(odds)))
    chosen = List.filled_by(rng.below(4), _ => rng.below(lists.size))
    members = positions.filter(at => chosen.any(list => lists[list].has(at))).map(at => spans[at])
    expect Tally.new(spans, lists).overlaps(chosen, spans)
      == spans.map(a => members.count(b => max(a.start, b.start) < min(a.end, b.end)))
  }
}
