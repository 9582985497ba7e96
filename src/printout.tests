import ./generated { Grid, Spell, add_spells }
import ./helpers { calm, is_under_way, minute }
import ./history { Figures }
import ./network { Traffic }
import ./timetable { Interruption }

const one_shift = Plan { ..calm, shift_count: 1 }
const prompt = Bale { line: 0, number: 0, material: :steel, kilograms: 1050, weighed_at: 5000 }
const late = Bale { line: 1, number: 0, material: :steel, kilograms: 800, weighed_at: 61_999 }

fn outcome() -> Outcome {
  var ledger = Ledger.new(20 * minute)
  ledger.enter(prompt)
  ledger.close_next([1, 2])
  ledger.close_next([])
  ledger.enter(late)
  Outcome {
    scales: [prompt, late],
    closings: [],
    closed: ledger.closed,
    corrections: ledger.corrections,
    final_times: Map.of_pairs([(0, 6000 * minute), (1, 6000 * minute)]),
    history: [
      (minute, :began(:outage(:line(1), :cut))),
      (3 * minute, :missing(1)),
      (21 * minute, :closed(0, [1, 2])),
      (50 * minute, :ended(:outage(:aggregator, :crash))),
      (6000 * minute, :back(1)),
      (6000 * minute, :corrected(ledger.corrections[0])),
      (6000 * minute, :final(0, Figures { total: 1050, corrections: 800 })),
    ],
    traffic: Traffic { sent: 4000, lost: 3, repeated: 2, delayed: 1 },
  }
}

test "the books keep a total and its corrections apart, and leave out unworked shifts" {
  expect books(one_shift, outcome()).lines() == [
    "Shift 1, 00:00:00 to 00:20:00, closed with lines 2, 3 missing, final at 100:00:00",
    "  kg         total  corrections  weighed",
    "  paper          0            0        0",
    "  cardboard      0            0        0",
    "  plastic        0            0        0",
    "  aluminum       0            0        0",
    "  steel      1,050          800    1,850",
    "",
  ]
}

test "the timeline" {
  expect timeline(outcome()).lines() == [
    "00:01:00  line 2 is cut off",
    "00:03:00  line 2 is declared missing",
    "00:21:00  shift 1 is closed with lines 2, 3 missing",
    "00:50:00  the aggregator restarts",
    "100:00:00  line 2 is heard from again",
    "100:00:00  shift 1 is corrected: 800 kg of steel, line 2's bale 1, weighed at 00:01:01",
    "100:00:00  shift 1 is final: 1,850 kg, including 800 kg of corrections",
  ]
}

test "each restart says whether the line is in maintenance both before and after it" (
  spells: [Spell; 8],
) {
  var plan = copy one_shift
  kinds = [0, 1].flat_map(line => {
    [Interruption.stop(line), :outage(:line(line), :crash), :outage(:line(line), :cut)]
  })

  add_spells(edit plan, spells, kinds, Grid { step: 1m, step_count: 4 })
  var expected = List<Text>()
  for time in minute..(10 * minute) by minute {
    for line in 0..2 {
      crash = Interruption.outage(:line(line), :crash)
      if is_under_way(plan, crash, time - 1) and not is_under_way(plan, crash, time) {
        stays_out = [time - 1, time].all(at => is_under_way(plan, :stop(line), at))
        caveat = if stays_out { ", but is still in maintenance" } else { "" }
        expected.push("{clock(time)}  line {line + 1} restarts{caveat}")
      }
    }
  }

  text = timeline(simulation.run(plan))
  said = text.lines().filter(it => it.contains("restarts") or it.contains("still"))
  expect said.sorted().join("\n") == expected.join("\n")
}

test "the books don't call a shift final if it never was" {
  expect books(one_shift, Outcome { ..outcome(), final_times: Map() })
    .starts_with("Shift 1, 00:00:00 to 00:20:00, closed with lines 2, 3 missing\n")
}

test "the summary gives each finding, and then doesn't say that the audit passed" {
  expect (counts(outcome()) + verdict([:never_closed(1), :miscounted(0, :paper)])).lines() == [
    "Bales: 2 weighed, 1 of them counted as corrections.",
    "Messages: 4,000 sent, 3 lost, 2 repeated, 1 delayed.",
    "Audit FAILED: shift 2 never closed.",
    "Audit FAILED: shift 1 has the wrong weight of paper.",
  ]
}

test complaint {
  :changed(0)                 => "shift 1 changed after it closed"
  :bad_correction(1, late)    =>
    "shift 2 has a bad correction: 800 kg of steel, line 2's bale 1, weighed at 00:01:01"
  :closed_early(0)            => "shift 1 closed before it was over"
  :wrongly_named(0, 2)        => "shift 1 names line 3, which hadn't been silent too long"
  :named_in_maintenance(0, 2) => "shift 1 names line 3, which was in maintenance throughout"
  :not_named(0, 2)            => "shift 1 doesn't name line 3, which had been silent too long"
  :not_waited_for(0, 2)       => "shift 1 closed without line 3's watermark"
  :never_final(0)             => "shift 1 never became final"
  :final_twice(1)             => "shift 2 became final twice"
  :final_before_closing(0)    => "shift 1 became final before it closed"
  :final_before_bales(0)      => "shift 1 became final before all of its bales had arrived"
}
