import ./helpers { calm, minute, stormy }
import ./network { Faults }

fn Outcome.weighed(self) -> Int { @scales.sum(bale => bale.kilograms) }

fn Outcome.totaled(self) -> Int {
  @closed.sum(closed => Material.all.sum(material => closed.totals.of(material)))
}

fn Outcome.corrected(self) -> Int { @corrections.sum(correction => correction.bale.kilograms) }

test "with no faults, each shift closes whole within 40 seconds of its end" {
  outcome = run(calm)
  expect 150 < outcome.scales.size < 210
  expect outcome.totaled() == outcome.weighed() and outcome.corrections.is_empty()
  expect outcome.history.size == 3
  for shift, (time, news) in outcome.history {
    expect news is :closed(_, closed) and closed.missing_lines.is_empty()
    expect 0 < time - (shift + 1) * 20 * minute <= 40_000
  }
}

test "on a bad network, corrections make up what the totals lack" {
  outcome = run(stormy)
  expect outcome.corrected() > 0
  expect outcome.totaled() + outcome.corrected() == outcome.weighed()
}

test "if every message is lost, shifts still close, and the bales come in after the recovery" {
  outcome = run(Plan { ..calm, faults: Faults { ..calm.faults, loss: 100 } })
  expect outcome.closed.map(closed => closed.missing_lines) == [[0, 1, 2], [0, 1, 2], []]
  expect outcome.corrections.size == outcome.scales.count(bale => bale.weighed_at < 40 * minute)
  expect outcome.totaled() + outcome.corrected() == outcome.weighed()
}

test "the seed decides the run, and the network's faults don't change the bales" {
  expect run(stormy) == run(stormy)
  expect run(stormy).scales == run(calm).scales
  expect run(Plan { ..calm, seed: 2 }).scales != run(calm).scales
}
