import ./testing/fixtures { swimming }

// Tries the answers in both orders.
fn may_swim(answers: [Answer]) -> Bool {
  allowed = is_allowed(answers, :swimming)
  expect is_allowed(answers.reversed(), :swimming) == allowed
  allowed
}

test "a yes allows only its own question" {
  expect not may_swim([])
  expect may_swim([swimming(:yes, "2026-09-01")])
  expect not is_allowed([swimming(:yes, "2026-09-01")], :travel)
}

test "only a yes from a later day overrules a refusal" {
  refusal = swimming(each(:no, :withdrawn, :unreadable), "2026-10-01")
  expect not may_swim([refusal])
  expect not may_swim([refusal, swimming(:yes, "2026-09-30")])
  expect not may_swim([refusal, swimming(:yes, "2026-10-01")])
  expect may_swim([refusal, swimming(:yes, "2026-10-02")])
}

test "no yes overrules a refusal without a date" {
  refusal = swimming(each(:no, :withdrawn, :unreadable), "")
  expect not may_swim([refusal, swimming(:yes, each("0000-01-01", "9999-12-31"))])
}

test "a restored permission can be withdrawn again" {
  restored = [swimming(:withdrawn, "2026-10-01"), swimming(:yes, "2026-11-01")]
  expect not may_swim([restored[0], restored[1], swimming(:withdrawn, "2026-12-01")])
}
