import random

// Tries each candidate both in and out.
fn can_fill(quotas: [Quota], chosen: [Size], candidates: [Size], size: Int) -> Bool {
  first = candidates.first()
    else return quotas.all(quota => chosen.count(at => quota.counts.value[at]) >= quota.size)
  can_fill(quotas, chosen, candidates[1..], size)
    or size > 0 and can_fill(quotas, chosen + [first], candidates[1..], size - 1)
}

test "quotas might be filled just when there's a way" {
  var rng = random.new(24), filled = 0
  candidates: List<Size> = [1, 2, 3, 4, 5, 6, 7]
  for _ in 0..1000 {
    quotas = List.filled_by(rng.below(6), _ => Quota {
      counts: Frozen.of(List.filled_by(8, _ => rng.below(2) == 0)),
      size: rng.below(4),
    })

    size = rng.below(6)
    expected = can_fill(quotas, [0], candidates, size)
    expect might_fill(quotas, [0], candidates, size) == expected
    if expected { filled += 1 }
  }

  expect 200 < filled < 800
}
