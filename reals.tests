import random
import sim
import tasks

const narrow_and_wide = [Range { low: 0.0, high: 1.0 }, Range { low: -50.0, high: 50.0 }]

test "random points fill their ranges" {
  var rng = random.new(1)
  points = List.filled_by(1000, _ => random_point(narrow_and_wide, edit rng))
  wide = points.map(point => point[1]).sorted()
  expect -50.0 <= wide[0] < -49.0 and -5.0 < wide[500] < 5.0 and 49.0 < wide[999] <= 50.0
}

test "a blend reaches as far beyond each parent as it's told to" {
  var rng = random.new(1), genes = List.filled(1000, 10.0)
  blend(edit genes, List.filled(1000, 20.0), edit rng, 0.5)
  genes.sort()
  expect 5.0 <= genes[0] < 5.2 and 24.8 < genes[999] <= 25.0
}

test "noise is in proportion to a gene's range, and comes at the given rate" {
  var rng = random.new(1), genes = List.filled(4000, 0.0)
  gaussian(edit genes, edit rng, List.filled(4000, narrow_and_wide[1]), 0.1, 0.25)
  changed = genes.filter(gene => gene != 0.0)
  deviation = (changed.sum(gene => gene * gene) / F64(changed.size)).sqrt()
  expect 900 < changed.size < 1100 and 9.0 < deviation < 11.0
}

test "clamp moves only the genes that have strayed" {
  var rng = random.new(1), genes: List<F64> = [0.25, -70.0]
  clamp(edit genes, edit rng, narrow_and_wide)
  expect genes == [0.25, -50.0]
}

test "clamp brings any gene into any range" (gene: F64, range: Range, seed: Int) {
  var rng = random.new(seed), genes: List<F64> = [gene, 0.0 / 0.0, F64.infinity()]
  clamp(edit genes, edit rng, [range; 3])
  expect genes.all(clamped => range.low <= clamped <= range.high)
}

type Call = blend | gaussian | clamp

test "two genes with a mate of one, or with one range, panic" {
  call = each(Call.all)
  sim.allow_panics(1)
  expect tasks.isolated(() => {
    var rng = random.new(1), genes: List<F64> = [0.25, 0.5]
    match call {
      :blend => blend(edit genes, [0.5], edit rng, 0.5)
      :gaussian => gaussian(edit genes, edit rng, narrow_and_wide[..1], 0.1, 0.5)
      :clamp => clamp(edit genes, edit rng, narrow_and_wide[..1])
    }
  }) fails tasks.StopReport { .. }
}
