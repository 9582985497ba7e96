// Each test spoils a good run in one way, to show that the audit would notice.
import ./helpers { calm }
import ./network { Faults }

// Every bale of the first two shifts is a correction, and none of the third's is.
const blackout = Plan { ..calm, faults: Faults { ..calm.faults, loss: 100 } }

fn findings_after(spoil: fn(edit Outcome)) -> List<Finding> {
  var outcome = simulation.run(blackout)
  spoil(edit outcome)
  findings(blackout, outcome)
}

test "a good run has no findings" {
  expect findings(blackout, simulation.run(blackout)).is_empty()
}

test "a shift that didn't close" {
  expect findings_after((edit outcome) => outcome.closed.truncate(2))
    == [:never_closed(2), :changed(2)]
}

test "a closed total that was edited" {
  expect findings_after((edit outcome) => outcome.closed[2].missing_lines.push(0)) == [:changed(2)]
}

test "a bale that was lost" {
  lost = Bale { line: 0, number: 999, material: :steel, kilograms: 1, weighed_at: 0 }
  expect findings_after((edit outcome) => outcome.scales.push(lost)) == [:miscounted(0, :steel)]
}

test "a bale that was corrected twice" {
  expect findings_after((edit outcome) => outcome.corrections.push(outcome.corrections[0]))
    is [:miscounted(0, _), :bad_correction(0, _)]
}

test "a correction to the wrong shift" {
  expect findings_after((edit outcome) => outcome.corrections[0].shift = 1)
    is [:miscounted(0, _), :miscounted(1, _), :bad_correction(1, _)]
}

test "a correction from a line that the total didn't name" {
  expect findings_after((edit outcome) => outcome.closed[0].missing_lines.clear())
    is [:changed(0), :bad_correction(0, _), ..]
}
