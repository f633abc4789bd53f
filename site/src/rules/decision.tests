import ./hours { Counting }

const eight = Reading<Counting, Int> { system: :local, meaning: 8, fits: true }
const fourteen = Reading<Counting, Int> { system: :international, meaning: 14, fits: true }
const twenty = Reading<Counting, Int> { system: :local, meaning: 20, fits: true }

fn closed(reading: Reading<Counting, Int>) -> Reading<Counting, Int> {
  Reading { ..reading, fits: false }
}

test "two readings that fit need a convention or an answer" {
  expect decide([eight, fourteen], none, none) == :ask([eight, fourteen], :nothing_picks_one)
  expect decide([eight, fourteen], :local, none) == :settled(eight, :convention)
  expect decide([eight, fourteen], :international, none) == :settled(fourteen, :convention)
  expect decide([eight, fourteen], none, 14) == :settled(fourteen, :answer)
}

test "one reading that fits needs no convention and no answer" {
  expect decide([eight, closed(fourteen)], none, none) == :settled(eight, :only_fit)
  expect decide([fourteen], :local, none) == :settled(fourteen, :only_reading)
}

test "an answer outranks a convention" {
  expect decide([eight, fourteen], :local, 14) == :settled(fourteen, :answer)
}

test "a convention that leaves two readings, or none, settles nothing" {
  expect decide([eight, fourteen, twenty], :local, none)
    == :ask([eight, fourteen, twenty], :nothing_picks_one)
  expect decide([closed(eight), fourteen], :local, none) == :ask([fourteen], :nothing_picks_one)
}

test "an answer that no longer fits is asked for again" {
  expect decide([closed(eight), fourteen], none, 8) == :ask([fourteen], :stale_answer(8))
}

expect decide([closed(eight)], none, 8) == :nothing_fits
