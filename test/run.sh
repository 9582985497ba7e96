#!/bin/sh
# Runs the built program, $PROGRAM, at full size and at the extremes of its options.
set -eu

audited() {
  "$PROGRAM" "$@" > out || { echo "failed: $*"; tail out; exit 1; }
  tail -n 1 out | grep -q '^Audit passed'
}

# For runs that take a few seconds, but minutes if the work grows faster than the run does.
quickly() { (ulimit -t 40; audited "$@"); }

# A seed gives the same run every time, and the default one has something to correct.
audited --timeline
"$PROGRAM" --timeline | cmp - out
grep -q 'is corrected' out

# Output that can't be written is exit code 3.
if [ -w /dev/full ]; then
  code=0
  "$PROGRAM" > /dev/full 2> err || code=$?
  [ "$code" -eq 3 ] || { echo "exited with $code on a full disk"; exit 1; }
  grep -q 'the output is incomplete' err
fi

for seed in $(seq 1 100); do
  audited --seed "$seed" --loss 50 --random-crashes 20 --random-cuts 20
  audited --seed "$seed" --loss 50 --random-crashes 20 --random-cuts 20 \
    --maintenance 1:8h-16h --maintenance 2:7h-30h --maintenance 3:8h1m-9h
done

audited --loss 100
audited --loss 0 --repeat 100 --delay 100 --max-delay 48h
audited --shifts 500 --shift-length 1s --bale-interval 1s --silence-limit 1s
audited --bale-interval 30000y --silence-limit 30000y

# A backlog of 850,000 bales.
audited --lines 1 --shifts 30 --bale-interval 1s --cut 1:0s-300h

# Many restarts, of a line with a long backlog, and of an aggregator with many corrections.
quickly --lines 1 --shifts 30 --bale-interval 1s --cut 1:0s-240h \
  --random-crashes 60000 --max-outage 2s
quickly --lines 1 --shifts 60 --bale-interval 1s --cut 1:0s-100h --loss 0 \
  --random-crashes 60000 --max-outage 2s

# Very many lines: all of them missing, and then only the last one behind with its bales.
many="--lines 150000 --shifts 1 --loss 0 --repeat 0 --delay 0 --random-crashes 0 --random-cuts 0"
quickly $many --shift-length 4m --bale-interval 1m --silence-limit 30s --cut aggregator:0s-5m
quickly $many --shift-length 1m --bale-interval 20s --silence-limit 30s --cut 150000:0s-2m

# Very many lines, while a shift waits for only the last one, and the books say so.
quickly $many --shift-length 1m --bale-interval 20s --silence-limit 30s --cut 150000:0s-4m \
  --as-of 3m
grep -q 'waiting for line 150000$' out

# Very many shifts with corrections, which all wait for one line.
quickly --lines 2 --shifts 100000 --shift-length 2s --bale-interval 1s --cut 2:0s-60h \
  --as-of 30000y --timeline
[ "$(grep -c 'is final' out)" -eq 100000 ]

# Very many shifts that are final during a stop, while shifts 25 to 31 wait for a last report
# that's cut off. Nothing else is lost, or the other line would fall behind.
quickly --lines 2 --shifts 100000 --shift-length 2s --bale-interval 1s --maintenance 2:61s-60h \
  --cut 2:50s-60h --loss 0 --delay 0 --random-crashes 0 --random-cuts 0 --as-of 59h --timeline
[ "$(grep -c 'is final' out)" -eq 99993 ]
grep -q '^Shift 31, .* waiting for line 2$' out

# Very many stops: of one line, and then of some among very many lines.
quickly --shifts 20000 --shift-length 1m \
  $(seq 1 20000 | awk '{ print "--maintenance 1:" $1 "m-" $1 "m20s" }')
quickly $many --shift-length 1m --bale-interval 20s --silence-limit 30s \
  $(seq 1 500 | awk '{ print "--maintenance " $1 * 300 ":30s-" 60000 + $1 "ms" }')

# A last report with a backlog of 850,000 bales.
quickly --lines 1 --shifts 31 --bale-interval 1s --cut 1:0s-240h --maintenance 1:240h-300h \
  --loss 0 --random-crashes 0 --random-cuts 0 --as-of 249h
[ "$(grep -c 'final at' out)" -eq 31 ]

# That report is repeated very many times: into a cut, with restarts, and then with thousands of
# copies that arrive before any receipt does.
backlog="--lines 1 --shifts 31 --bale-interval 1s --loss 0 --random-crashes 0 --random-cuts 0"
quickly $backlog --cut 1:0s-9000h --maintenance 1:240h-9001h \
  $(seq 20001 40000 | awk '{ print "--crash 1:" $1 "m-" $1 "m20s" }')
grep -q '^Shift 30, .* final at 9000:' out
quickly $backlog --cut 1:0s-240h --maintenance 1:240h-1y --repeat 100 --delay 100 --max-delay 1y

# Fifty lines for a week.
audited --lines 50 --shifts 21 --random-crashes 200 --random-cuts 200

# Exactly the limits.
audited --random-crashes 1000000 --random-cuts 1000000
audited --shift-length 1s --shifts 1000000 --crash 2:1s-1000000s --as-of 0s
audited --lines 1 --maintenance 1:1h-10y
audited --lines 1000000 --shifts 1 --shift-length 1s --loss 0 --repeat 0 --delay 0 \
  --random-crashes 0 --random-cuts 0
