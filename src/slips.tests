import random
import ./testing/fixtures { slip_of, swimming }
import ./testing/slip_generator { SampleSlip }

fn merged(slips: [Slip]) -> List<Slip> {
  var register = Register()
  register.add_all(slips)
  register.slips()
}

test "slips for one child and trip become one, with the standing answer first" {
  yes = swimming(:yes, "2026-09-01")
  withdrawn = swimming(:withdrawn, "2026-10-01")
  expect merged([
    slip_of("Ben", "Zoo", []),
    slip_of("ADA", "Zoo", [yes]),
    slip_of("Ada", "Zoo", [yes, withdrawn]),
    slip_of("Ada", "Lakes", [yes]),
  ])
    == [
      slip_of("Ada", "Lakes", [yes]),
      slip_of("Ada", "Zoo", [withdrawn, yes]),
      slip_of("Ben", "Zoo", []),
    ]
}

test "a merge is the same in any order, with repeats, or in stages" (
  samples: List<SampleSlip>,
  seed: u64,
) {
  slips = samples.map(sample => sample.slip())
  var rng = random.new(seed), shuffled = slips + slips
  rng.shuffle(edit shuffled)
  expect merged(shuffled) == merged(slips)

  half = slips.size / 2
  expect merged(merged(slips[half..]) + merged(slips[..half])) == merged(slips)
}
