import ./helpers { no_stops }
import ./messages { Watermark }
import ./records { Records }

test "a dead line is named once the short stints between crashes add up to over the limit" {
  start = Aggregator.start(Records.new(no_stops(2), 100), 20, 0)
  report = Report { line: 0, bales: [], watermark: Watermark { time: 101, bale_count: 0 } }
  last_stint = each(6, 7)
  end = run_without(1, start, [
    Step { after: 7, action: :tick },
    Step { after: 100, action: :restart },
    Step { after: 7, action: :receive(report) },
    Step { after: 5, action: :restart },
    Step { after: last_stint, action: :tick },
  ])
  expect end.records.ledger.closed.map(closed => closed.named_lines)
    == if last_stint == 7 { [[1]] } else { [] }
}
