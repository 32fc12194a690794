#!/bin/sh
# Runs the built program, $PROGRAM, on a long trace and on a very deep chain of waits.
set -eu

# About 12 million events. The planted causes are found, and the busy bystander isn't blamed.
"$PROGRAM" simulate -o trace --requests 1000000
"$PROGRAM" rank trace > slowest
sed -n 4p slowest | grep -q 'disk: serving compactor, behind lock index$'
grep -q 'disk: serving backup$' slowest
"$PROGRAM" rank trace --slowest 100 > all
grep -q '^1,000,000 of 1,000,000 requests' all
test "$(grep -c -e metrics -e unknown all)" = 0

# The printed pieces begin at 0, each follows the last, and they end at the printed duration.
"$PROGRAM" explain trace | tr -d , | awk '
  NR == 1 { duration = $4 }
  NR > 3 && NF == 0 { is_past_path = 1 }
  NR > 3 && !is_past_path { if ($1 != covered + 0) is_broken = 1; covered += $2 }
  END { exit is_broken || duration == 0 || covered != duration }'

# Each of 200,000 threads waits for the next, and the last waits for a timer.
awk -v n=200000 'BEGIN {
  for (i = 0; i < n; i++) print "thread t/" i
  print "0 t/0 begin 1\n0 t/0 sleep\n50 t/" n - 1 " alarm"
  for (i = n - 2; i >= 0; i--) print "50 t/" i + 1 " run 0\n50 t/" i " wake t/" i + 1
  print "50 t/0 run 0\n50 t/0 end 1\n50 stop"
}' | "$PROGRAM" pack - -o chain
"$PROGRAM" explain chain | grep -q 't/199998 > t/199999: asleep on a timer$'
"$PROGRAM" rank chain | grep -q '^100.0% .* t: asleep on a timer$'

# On one core, the batch job is named, and the option divides up just the waits for a core.
"$PROGRAM" simulate -o trace --requests 1000000 --cores 1
"$PROGRAM" rank trace > plain
"$PROGRAM" rank trace --core-holders > holders
grep 'a core: ' holders | head -n 1 | grep -q 'a core: taken by batch$'
test "$(grep -c -e 'waiting for a core' -e 'a core: idle' -e unknown holders)" = 0
test "$(grep -v 'a core' plain | tr -s ' ')" = "$(grep -v 'a core' holders | tr -s ' ')"
core_ticks() { tr -d , < "$1" | awk '/a core/ { ticks += $3 } END { printf "%.0f", ticks }'; }
test "$(core_ticks plain)" = "$(core_ticks holders)"

# Each of 200,000 threads holds core 0 throughout, and so over 200,000 short holds by another.
awk -v n=200000 'BEGIN {
  print "thread waiter\nthread short"
  for (i = 0; i < n; i++) print "thread t/" i
  print "0 waiter begin 1\n0 waiter preempt"
  for (i = 0; i < n; i++) print "0 t/" i " run 0"
  for (i = 0; i < n; i++) print 2 * i " short run 0\n" 2 * i + 1 " short preempt"
  print 2 * n " waiter run 0\n" 2 * n " waiter end 1\n" 2 * n " stop"
}' | "$PROGRAM" pack - -o crowd
"$PROGRAM" explain crowd --core-holders | grep -q ' 400,000  waiter > core 0: unknown$'

# Where every request has finished or lost its end, --unfinished changes nothing.
"$PROGRAM" simulate -o trace --requests 1000000 --loss 1
"$PROGRAM" rank trace > plain
grep -q '^Requests left out' plain
"$PROGRAM" rank trace --unfinished | diff plain -

# Each of 200,000 threads begins a request that's still waiting for a core at the stop.
awk -v n=200000 'BEGIN {
  for (i = 0; i < n; i++) print "thread t/" i
  for (i = 0; i < n; i++) print i " t/" i " begin " i "\n" i " t/" i " preempt"
  print n " stop"
}' | "$PROGRAM" pack - -o stuck
"$PROGRAM" explain stuck --unfinished | grep -q '^Request 0 is unfinished after 200,000 ticks'
"$PROGRAM" rank stuck --slowest 100 --unfinished --core-holders > all
grep -q '^100.0%   200,000  20,000,100,000  .* own thread: waiting for a core$' all
grep -qx 'Requests unfinished when the recording stopped: 200,000\.' all

# A lock's holder sleeps through 400,000 turns of others, and is awaited for a tick at a time.
awk -v n=400000 'BEGIN {
  print "thread a\nthread sleeper\nthread busy\nthread other/0\nthread other/1\nlock l\ndevice disk"
  print "0 a begin 1\n0 a sleep\n0 busy run 0"
  for (i = 0; i < n; i++) {
    print 2 * i " l grant sleeper\n" 2 * i " disk grant " (i == n / 2 ? "sleeper" : "other/" i % 2)
    print 2 * i + 1 " l grant busy"
  }
  print 2 * n " sleeper wake disk\n" 2 * n " a wake l\n" 2 * n " a run 0\n" 2 * n " a end 1"
  print 2 * n " stop"
}' | "$PROGRAM" pack - -o turns
"$PROGRAM" rank turns > all
grep -q ' 200,000  .* disk: serving other, behind lock l$' all
grep -q ' 199,999  .* unknown$' all

# A million requests tie, and just the share that was asked for is ranked.
awk -v n=1000000 'BEGIN {
  print "thread t"
  for (i = 0; i < n; i++) print i " t begin " n - i "\n" i + 1 " t end " n - i
}' | "$PROGRAM" pack - -o ties
"$PROGRAM" rank ties > all
grep -qx 'The slowest 10,000 of 1,000,000 requests .* 1 tick\. Tied and not ranked: 990,000\.' all
