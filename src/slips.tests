import random
import ./testing/fixtures { swimming }
import ./testing/slip_generator { SampleSlip }

fn merged(slips: [Slip]) -> List<Slip> {
  var register = Register()
  register.add_all(slips)
  register.slips()
}

test "slips for one child and trip become one, with the standing answer first" {
  yes = swimming(:yes, "2026-09-01")
  withdrawn = swimming(:withdrawn, "2026-10-01")
  expect merged([
    Slip { child: "Ben", trip: "Zoo", answers: [] },
    Slip { child: "ADA", trip: "Zoo", answers: [yes] },
    Slip { child: "Ada", trip: "Zoo", answers: [yes, withdrawn] },
    Slip { child: "Ada", trip: "Lakes", answers: [yes] },
  ])
    == [
      Slip { child: "Ada", trip: "Lakes", answers: [yes] },
      Slip { child: "Ada", trip: "Zoo", answers: [withdrawn, yes] },
      Slip { child: "Ben", trip: "Zoo", answers: [] },
    ]
}

test "a merge is the same in any order, with repeats, or in stages" (
  samples: List<SampleSlip>,
  seed: u64,
) {
  slips = samples.map(sample => sample.slip())
  var rng = random.new(seed), shuffled = slips + slips
  rng.shuffle(edit shuffled)
  expect merged(shuffled) == merged(slips)

  half = slips.size / 2
  expect merged(merged(slips[half..]) + merged(slips[..half])) == merged(slips)
}
