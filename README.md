# baletally

Simulates a recycling plant. Sorting lines weigh bales, and an aggregator totals the weights by
material and shift, over a network that loses, delays and repeats messages while nodes crash and
restart. After the last shift the network recovers, the run goes on until every shift is final and
every missing line has been heard from, and the books are audited.

    stet build
    tmp/main                 # four lines, three shifts and random faults
    tmp/main --seed 7 --loss 60 --random-crashes 20 --timeline
    tmp/main --help

The same options always give the same run. This one cuts line 2 off over a changeover:

    $ tmp/main --lines 2 --shifts 2 --random-crashes 0 --random-cuts 0 --cut 2:7h30m-9h --timeline
    07:30:00  line 2 is cut off
    07:34:10  line 2 is declared missing
    08:01:10  shift 1 is closed with line 2 missing
    09:00:00  line 2 is reconnected
    09:00:00  line 2 is heard from again
    09:00:00  shift 1 is corrected: 274 kg of aluminum, line 2's bale 33, weighed at 07:33:32
    ...
    09:00:00  shift 1 is final: 37,432 kg, including 951 kg of corrections
    ...
    Shift 1, 00:00:00 to 08:00:00, closed with line 2 missing, final at 09:00:00
      kg          total  corrections  weighed
      paper       6,050            0    6,050
      cardboard   9,020            0    9,020
      plastic     4,996            0    4,996
      aluminum    2,706          951    3,657
    ...
    Audit passed: the books match the scales.

A final shift will have no more corrections, so it's safe to invoice. `--as-of` shows the books as
the aggregator had saved them at a given time, and stops the timeline there. The audit is still of
the whole run.

    $ tmp/main --lines 2 --shifts 2 --random-crashes 0 --random-cuts 0 --cut 2:7h30m-9h --as-of 8h30m
    Books as of 08:30:00

    Shift 1, 00:00:00 to 08:00:00, closed with line 2 missing, waiting for line 2
      kg          total  corrections     sum
      paper       6,050            0   6,050
    ...
      all        36,481            0  36,481

    Shift 2, 08:00:00 to 16:00:00, open
    ...

`--maintenance LINE:FROM-UNTIL` switches a line off as planned, and can be repeated. Unlike a crash,
it's known to the aggregator. So the line isn't declared missing, and the shifts that end during the
stop neither name it nor wait for it, provided that its last report arrives in time (see the limits
below).

    $ tmp/main --lines 2 --loss 0 --delay 0 --random-crashes 0 --random-cuts 0 \
        --maintenance 2:10h-50h --timeline
    ...
    10:00:00  line 2 goes into maintenance
    16:00:40  shift 2 is closed with no line missing
    16:00:40  shift 2 is final: 24,077 kg, including 0 kg of corrections
    24:00:40  shift 3 is closed with no line missing
    24:00:40  shift 3 is final: 11,991 kg, including 0 kg of corrections
    50:00:00  line 2 comes out of maintenance

The command exits with 1 if the audit fails, 2 for a bad option, and 3 if the output couldn't be
written. A year of 50 lines takes about 20 seconds and 180 MB.

These are bad options, though exactly the limit is allowed:
- `--lines`, `--random-crashes` or `--random-cuts` over 1,000,000.
- Any UNTIL, `--max-delay`, `--max-outage`, or length of all the shifts together, that's over 10y
  (87600h) or over 1,000,000 shift lengths.

A run near these limits can still be long or large, and one that's near several may not fit in
memory. It goes on until its last outage and delay are over, however few the shifts.

## The nodes' rules
- **Watermarks.** A line numbers its bales. A watermark is a time and a count, and says that every
  bale weighed before that time is among the first so many. It counts once those have all arrived.
- **Retries.** A line sends each bale as it's weighed. Every 30 seconds it sends a new watermark,
  with its oldest 32 bales that have no receipt. The aggregator answers each report with a receipt
  for the bales up to the first gap, and drops repeats by their numbers.
- **Silence.** A line is missing once the aggregator has been up for over 5 minutes in all
  (`--silence-limit`) without hearing from it. Every 10 seconds the aggregator closes the shifts
  that are ready. It does so more often just after a start, in case it doesn't stay up for long.
- **Maintenance.** At FROM a line stops weighing, and sends a last report, with all of its bales
  that have no receipt. It repeats that every 30 seconds, and at once after a crash, until it has a
  receipt for that very report, and then goes silent. It goes back to work at UNTIL, unless a crash
  has it down, and its silence is counted from then. One line's stops count as one if they overlap
  or touch.
- **Accounting for a shift.** A line has done so once a watermark past the shift's end counts. If
  the shift ends at FROM or later, but before UNTIL, a watermark from FROM is enough, and if it also
  began at FROM or later, none is needed.
- **Final shifts.** A closed shift waits for each line that hasn't accounted for it. It's final the
  moment that it waits for none, at its closing or when a report arrives.
- **Crashes.** A line saves its bale count, its latest time, the bales that have no receipt, the
  latest watermark that has one, and its last report. The aggregator saves its books, which bales
  and watermarks have arrived, each line's silence, and when each shift became final. Each keeps the
  maintenance schedule, saves before it sends, and loses its timers in a crash. A save is taken to
  be all or nothing, and never lost.

In src/, the nodes are line.stet and aggregator.stet, with its records, inbox and ledger.
protocol.stet and silence.stet run them for the proofs, and simulation.stet does so for the command.

## Limits that you could meet
- **One dead line keeps shifts from being final.** They close without it, but every shift from its
  last counting watermark on waits until it's back, however long that takes.
- **The shift that maintenance interrupts waits until the line's last report arrives.** Without it,
  the aggregator can't tell if it has all of the shift's bales. One lost copy costs only 30 seconds,
  but a crash or a cut can keep every copy out. Then, once the line has been silent too long, it's
  declared missing after all, and that shift closes naming it. It's final only when a copy arrives,
  or the line is back. The same goes for an earlier shift that the line hadn't accounted for. Shifts
  that are wholly within the stop don't name or wait for the line, but can't close until those have.
- **A named line may have lost nothing.** A shift names every line that's missing when it closes,
  even one whose bales were all in.
- **A restarted aggregator can name a line that's well,** since it closes shifts before it listens.
  On a perfect network, `--lines 1 --cut 1:6h-7h30m --crash aggregator:7h-17h` closes shift 2 empty,
  with the line missing. Its bales all come as corrections.
- **A silence limit under 30 seconds names healthy lines,** since they only report that often. With
  `--silence-limit 20s` on a perfect network, every shift names every line.
- **A dead line can delay a closing by more than the silence limit.** The aggregator's downtime
  isn't silence, and each of the line's old, delayed reports starts its silence again, as does the
  end of each of its stops.
- **There's no limit on how late a shift closes.** A line sends at most 32 bales again every 30
  seconds, so a very fast one falls behind on a lossy network. With `--bale-interval 1s --loss 50`
  and no outages, shift 1 closes nearly 9 hours late.
- **Each node trusts its own clock.** If a line's jumps ahead and is put right, its bales go to that
  later shift until the time catches up. If it's slow, shifts wait for it. If the aggregator's jumps
  ahead, lines go missing and shifts close early, for good. Otherwise no shift closes before it's
  over, even if every line is missing. The command can't show this, since its nodes share one clock.

## What's proved
These hold of the nodes' own code, for any number of lines, any maintenance schedule, and any order
of weighings, crashes, and lost, late or repeated messages. They assume that no message is forged or
corrupted, no save is lost, and a line and the aggregator are given the same schedule. They don't
rule out a panic, such as from a total that overflows. They also rely on a line weighing no bale
during maintenance, which is checked at every weighing.

A line has *accounted for* a shift once the aggregator knows that it has all of that line's bales
for it. The nodes' rules, above, say how it can tell.

### Counting bales
- No bale is counted twice or made up. One that isn't counted yet is still held by its line.
- A bale counts toward the shift that its timestamp is in. That's the time on its line's clock. If
  the clock has been set back, the stamp may be later, but no later than the clock has ever shown.
- Once no line has bales left to send, each total plus its corrections is exactly what was weighed
  of that material in that shift.

### Closing a shift
- A watermark counts as soon as both it and all of its bales have arrived, and no sooner.
- A shift closes only when it's over, and each line is named as missing or has accounted for it.
  Shifts close in order, at the aggregator's first check that finds them ready.
- A closed shift names just those lines that had been silent for longer than the limit. It leaves
  one out if that line had accounted for it, and was in maintenance when it ended or when it closed.
- A closed total has every bale of every line that it doesn't name. So only a line that it names can
  correct it.
- Closed totals, the lines that they name, and corrections never change.

### Final shifts
- A shift becomes final the moment that it's closed and every line has accounted for it, and no
  sooner. No crash undoes that, or changes the time recorded for it.
- A final shift's total plus its corrections is exactly what was weighed of each material in it, and
  no correction to it ever follows.

### Maintenance
- A line has accounted for any shift that begins and ends during one of its stops, with no report.
- Once any copy of a line's last report arrives, it has accounted for every shift that ends during
  that stop, whatever its backlog, and whatever happened while the copy was on its way.
- A line goes silent only during a stop, and only once it has accounted for every shift that ends
  during it. That the receipt for its last report does silence it is only tested.
- A shift that closes while a line is in maintenance doesn't name it, if the line has accounted for
  that shift. If it hasn't, it can still be named and declared missing (see the limits above). When
  the timeline declares a line missing is only tested.
- A line's silence starts again when a stop ends or, if the aggregator is down then, at its restart.
- Merging stops that overlap or touch doesn't change which times a line's schedule covers.

### Not getting stuck
- A dead line can't hold a shift open, however often the aggregator restarts. Once the line has been
  silent for longer than the limit, shifts close without it, and no line is named sooner. Silence
  counts only the time that the aggregator is up, and each crash loses the part since its last
  report or check.
- The aggregator's next check is always due within 10 seconds, even if its clock is set back, and no
  report puts it off. Just after a start it's due sooner: the wait is at most the time since the
  start, or a millisecond if that's more.
- A line whose timer goes off either reports, or has its next report due within 30 seconds, even if
  its clock was set back. No weighing or receipt puts that off. The one exception is a line that has
  gone silent in a stop, as above.
- Whatever came before, once the network recovers every bale gets in, and every shift that was over
  closes and is final. That takes one round of reports and receipts, or at most one for each bale of
  the longest backlog. It's proved for rounds in which every line is up and gets through, the clocks
  agree, nothing crashes and no more bales are weighed. Lines may be in maintenance.

### The command
- It never exits with 0 after an audit that found something.
- Taking the snapshot for `--as-of` changes nothing in the run.

## What's checked on each run
The audit compares the books with what the simulator saw being weighed and delivered:
- Every shift closed, and none changed after it was announced.
- The weights match, and each correction is of a real bale, to its own shift, from a line that the
  shift named.
- Each shift was over when it closed. The lines that it names had been silent too long, and weren't
  in maintenance throughout. The others hadn't, allowing for up to 10 seconds lost in each of the
  aggregator's crashes, or were in maintenance at its end or its closing. From each of those had
  come the watermark that it needed to account for the shift.
- Each shift worked became final just once, after it closed, and when its total and its corrections
  so far had all that was weighed in it.

It doesn't check how soon a shift closed or became final.

## What's only tested
The proofs stop at the nodes. So it's only tested that the simulator stops and restarts them as they
assume, has a line report as its stop begins and ends, fires their timers on time, and runs until
the network has recovered, every shift is final and every missing line has been heard from. So are
its faults and its timeline, the audit itself, the options with their limits, and the printout. That
the snapshot for `--as-of` is taken at the right instant, and so has nothing that arrived later, is
only tested too.
