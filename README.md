# baletally

A recycling plant presses what it sorts into bales, and needs to know how much of each material
every shift made. Each sorting line weighs its bales and sends the weights to an aggregator, which
adds them up. This program has the rules for both. Its command simulates them on a network that
loses, delays and repeats messages, while the lines and the aggregator crash and restart.

When a shift ends, the aggregator can't tell a line that has no more bales from one whose bales are
still on their way. So each line also sends a *watermark*, which is a promise that it has sent every
bale weighed before a given time. A watermark counts once those bales have arrived. When one past a
shift's end counts, the line has *accounted for* that shift.

A shift *closes* once it's over, and every line has accounted for it or is *missing*, which means
that it has been silent for too long (five minutes, by default). The closed total names the missing
lines and never changes, so their late bales become *corrections*. The shift is *final*, and safe to
invoice, once every line has accounted for it.

## Running it
Run `stet build`, which writes the command to tmp/main. With no options, it simulates four lines for
three shifts with random faults. The same options always give the same run. This one cuts line 2 off
from the network over the end of a shift:

    $ tmp/main --lines 2 --shifts 1 --random-crashes 0 --random-cuts 0 --cut 2:7h30m-9h --timeline
    07:30:00  line 2 is cut off
    07:34:10  line 2 is declared missing
    08:01:10  shift 1 is closed with line 2 missing
    09:00:00  line 2 is reconnected
    09:00:00  line 2 is heard from again
    09:00:00  shift 1 is corrected: 274 kg of aluminum, line 2's bale 33, weighed at 07:33:32
    09:00:00  shift 1 is corrected: 348 kg of aluminum, line 2's bale 34, weighed at 07:41:48
    09:00:00  shift 1 is corrected: 329 kg of aluminum, line 2's bale 35, weighed at 07:44:14
    09:00:00  shift 1 is final: 37,432 kg, including 951 kg of corrections

    Shift 1, 00:00:00 to 08:00:00, closed with line 2 missing, final at 09:00:00
      kg          total  corrections  weighed
      paper       6,050            0    6,050
      cardboard   9,020            0    9,020
      plastic     4,996            0    4,996
      aluminum    2,706          951    3,657
      steel      13,709            0   13,709

    Bales: 69 weighed, 3 of them counted as corrections.
    Messages: 3,831 sent, 792 lost, 290 repeated, 318 delayed.
    Audit passed: the books match the scales.

After the last shift the network recovers, and the run goes on until every shift is final. The
command exits with 1 if its audit fails, 2 for a bad option, and 3 if it can't write its output.
`tmp/main --help` lists all of the options, and these two need more explanation.

`--as-of TIME` shows the books as the aggregator had saved them at that time. Printed times drop
their milliseconds, so the shift above that's "final at 09:00:00" is still waiting with
`--as-of 9h`.

`--maintenance 2:10h-50h` plans a *stop*, in which line 2 weighs nothing from hour 10 to hour 50.
The line sends a *last report* with all of its outstanding bales. It repeats that until it has a
receipt for it, and then *signs off*. Once that report arrives, the shifts that end during the stop
neither name the line nor wait for it.

## Limits that you could meet
- One dead line keeps shifts from being final until it's back, though they close without it.
- If a crash or a cut keeps a last report out, the shift that the stop interrupts treats the line as
  dead.
- Each node trusts its own clock. If a line's clock jumps ahead and is put right, its bales go to
  that later shift until the time catches up. If it jumps into a planned stop even once, the line
  can't weigh until that stop is over. The command can't show this, since its nodes share one clock.
- The command takes at most 1,000,000 lines, random crashes or random cuts. The shifts together, any
  delay or random outage, and any UNTIL may be at most 10 years and at most 1,000,000 shift lengths.
  A run near several of these limits may not fit in memory. A year of 50 lines takes about 20
  seconds and 180 MB.

NOTES.md has the finer rules.

## What's proved
These hold of the nodes' own code, for any number of lines, any stops, and any order of weighings,
crashes, and lost, late or repeated messages. The proofs assume that no message is forged or
corrupted, that no save is lost, and that all nodes have the same schedule of stops. They rely on a
line weighing no bale during a stop, which is checked at every weighing. They don't rule out a
panic, such as from a total that overflows.

- No bale is counted twice or made up, and one that isn't counted yet is still held by its line. A
  bale counts toward the shift of its timestamp. That's the time on its line's clock, unless the
  clock has been set back, and it's never later than the clock has shown.
- A watermark counts as soon as it and all of its bales have arrived, and no sooner.
- The oldest open shift closes at the aggregator's first check at which it's over, and each line has
  accounted for it or has been silent too long. It names just the lines that were silent too long,
  except any that had accounted for it and were in a stop when it ended or closed.
- A closed total has every bale of every line that it doesn't name. Closed totals, the lines that
  they name, and corrections never change.
- A shift becomes final the moment that it's closed and every line has accounted for it, and no
  crash undoes that. Its total plus its corrections is then exactly what was weighed of each
  material, and no correction follows.
- Once any copy of a last report arrives, the line has accounted for every shift that ends during
  that stop. It never signs off until it has. A shift that's wholly within the stop needs no report.
- A dead line can't hold a shift open, however often the aggregator restarts. Its silence counts
  only the time that the aggregator is up, less what each crash loses since the last report or
  check. It starts again when a stop ends.
- The aggregator's next check is always due within 10 seconds, even if its clock is set back. When a
  line's timer goes off, its next report is due within 30 seconds, unless it has signed off.
- Once the network recovers, every bale gets in, and every shift that was over becomes final. This
  assumes that every node stays up, the clocks agree and no more bales are weighed.

Two things are proved of the command. It never exits with 0 after an audit that found something, and
taking the books for `--as-of` changes nothing in the run.

## What's checked on each run
The audit compares the books with what the simulator saw being weighed and delivered. It checks the
weights and the corrections, that each shift closed only when it could, that it named the right
lines and never changed, and that each shift worked became final just once, with all of its bales
in. It doesn't check how soon any of that happened.

## What's only tested
The rest is only tested. That includes the simulator's faults and timers, that it runs the nodes as
the proofs assume, when a run ends, the timeline, the audit itself, the options and the printout. It
is also only tested that the receipt for a last report makes its line sign off, and that `--as-of`
takes the books at the right instant.

`stet prove` runs the proofs, and `stet test --scripts` runs the tests.
