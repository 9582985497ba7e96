# Reviews

## 2027-01-06, after --maintenance
One minor bug, in the timeline. I saw no wrong total, lost bale, failed audit or panic.

Below, PERFECT stands for `--loss 0 --repeat 0 --delay 0 --random-crashes 0 --random-cuts 0`.

### What I tried
- The 16 given cases, README.md's runs with a timeline, and malformed and extreme options.
- 30,000 random command lines, with crashes, cuts and stops that begin and end at changeovers and at
  each other's edges. A separate script checked the sums, the timeline against the books, `--as-of`
  against the whole run, merged stops, and which lines were named. The 7,989 with no `--maintenance`
  gave the same output as the build from before that ticket.
- Large runs: a year of 50 lines (30 s, 171 MB), a ten-year stop (18 s), 100,000 crashes, and a week
  in which every message is lost.

### Bugs
1. **A line in maintenance is declared missing, though it holds up no shift that was worked.**
   - Input: `--seed 10 --random-crashes 0 --random-cuts 0 --maintenance 2:25h-50h --timeline`. The
     work ends at 24:00:00, and all three shifts are final by 24:00:40.
   - Right answer: line 2 goes into maintenance and comes out, and isn't declared missing. The
     ticket says "A line in maintenance isn't declared missing". NOTES.md makes an exception for a
     line that holds up a shift, so that no short total is invoiced, but here no total is at stake.
   - What it did: printed `32:02:10  line 2 is declared missing`. No closing is shown then, and no
     shift in the books names the line. The books are right, and the audit passes.
   - With only `--maintenance 2:25h-50h --timeline`, 90 of the seeds from 1 to 500 do this. So does
     `PERFECT --lines 2 --shifts 1 --maintenance 2:9h-20h --cut 2:8h59m-9h1m --timeline`, at
     16:00:40.

### For the owner to decide
README.md or NOTES.md allows these, or says nothing against them, but each could hurt a user.
1. **The ticket's own example often leaves a shift that can't be invoiced until 50:00:00.** With
   `--shifts 6 --maintenance 2:10h-50h`, that's so of shift 2 for 147 of the seeds from 1 to 500,
   such as 5, where it names line 2. With no random crashes or cuts it's still 87, such as 3, and
   none of those lacked a bale. On a perfect network, `--crash aggregator:10h-10h1s` is enough. This
   is the lost last report of NOTES.md's open question. `--help` says, with no exception, that no
   shift that ends during a stop waits for the line.
2. **A last report that's only late can do the same, for a while.** With `--seed 59 --random-crashes
   0 --random-cuts 0 --maintenance 2:8h-50h`, line 2 is declared missing at 08:04:40, and shift 1
   names it for good. The report arrives at 08:05:03.
3. **Shifts wholly inside a stop can be held up for all of it.** With `PERFECT --shifts 6
   --maintenance 2:10h-50h --crash 2:10h-11h --silence-limit 48h`, shifts 3 to 6 stay open behind
   shift 2 until 50:00:10. The ticket has them close as soon as the other lines allow.
4. **The timeline says that a line restarts when it stays off.** `PERFECT --shifts 2 --maintenance
   2:10h-50h --crash 2:11h-12h --timeline` prints `12:00:00  line 2 restarts`.
5. **A restarted aggregator can close a healthy line's shift as empty.** With `PERFECT --lines 1
   --cut 1:6h-7h30m --crash aggregator:7h-17h`, all 16,389 kg of shift 2 come as corrections, though
   the line is heard within a second of the restart.
6. **A fast line on a lossy network delays closings by hours.** With `--bale-interval 1s --loss 50
   --random-crashes 0 --random-cuts 0`, shift 1 closes at 16:45:40.
7. **A silence limit under 30 seconds is accepted with no warning.** With `PERFECT --silence-limit
   20s`, healthy lines are declared missing twice a minute.
8. **A long outage after very short shifts takes a lot of memory.** `--shift-length 1s --crash
   2:1s-60d` prints three shifts, and takes 2.4 GB. README.md warns only of the time.

## 2027-01-06, a second look at the same code
No new bug. The one above is still there, and its eight points for the owner are still open.

### What I tried
- **When things happen,** which the audit doesn't check. I wrote a separate model of the rules in
  README.md and NOTES.md, for a network that loses nothing. On 10,000 random runs with crashes, cuts
  and stops, I compared the totals, the corrections, the lines named, and the second at which each
  shift closes or is final and each line goes missing or is heard again. Allowing for the 1 to 50 ms
  that a message takes, all agreed but one. That one has a bale at the very instant of a changeover,
  which the model didn't allow for, and the program is right.
- **Millisecond edges:** 50,000 runs with shifts of 1 to 60 seconds, up to 100% loss, and up to 30
  outages that begin and end at or just beside changeovers, checks and each other. Every audit
  passed, and `--as-of` agreed with the timeline each time.
- **Large runs of other shapes:** a year of daily stops on ten lines (7 s), hourly stops of a line
  with 2.3 million unsent bales (21 s), delays of up to 30 days (3 s), and 50 lines whose aggregator
  is cut off for a year (30 s).
- Other ways to write a time or a line, repeated options, a closed output, output that's cut short,
  and the program piped into itself. Also a wrong clock on a line with a stop, in a test of its
  node that I didn't commit.

### For the owner to decide
1. **A line whose clock once jumps into a planned stop can't weigh until that stop is over.** Give a
   line a stop from 10h to 50h, let its clock show 11h for one report, and put it back to 1h. Even
   after a restart, it may not weigh until 50h, and a weighing at 2h panics. README.md says that
   after a jump "its bales go to that later shift until the time catches up". The command can't show
   this, since its nodes share one clock, but a real line with these rules could.
2. **The books as of the time that a shift is "final at" can show it short and waiting.** With
   `--lines 2 --shifts 2 --random-crashes 0 --random-cuts 0 --cut 2:7h30m-9h`, shift 1 is "final at
   09:00:00". Add `--as-of 9h`, and it's "waiting for line 2", and 951 kg short. Both are right, as
   printed times drop their milliseconds, but neither README.md nor `--help` says that they do.
3. **The timeline can end with a healthy line still missing.** `PERFECT --shifts 1 --crash 2:9h-12h
   --timeline` ends with `12:00:00  line 2 restarts`, and never says that it's heard from again. The
   books are right. With `--crash 2:25h-30h` on the default network, none of 500 seeds did this.
4. **The time grows as the square of the run when a line is silent through very many shifts and
   crashes.** `--lines 1 --shifts 400000 --shift-length 1m --random-crashes 400000 --max-outage 10s`
   takes 5 s, and with `--cut 1:0s-400000m` it takes 87 s. A quarter of that run takes 7 s. No real
   plant would come near this.
