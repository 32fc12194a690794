# blocked

A request took a second, although its own thread ran for a millisecond. `blocked` reads a binary scheduler trace, follows the wakeups backward through lock holders, worker threads and devices, and assigns every tick of the request to whatever held it up.

    stet build -o tmp/blocked
    tmp/blocked pack examples/slow-second.txt -o tmp/slow.trace
    tmp/blocked explain tmp/slow.trace

```
Request 1 took 1,000,000 ticks, from 1,000 to 1,001,000. Its own thread, handler, ran for 1,000.

    after      ticks  critical path
        0        600  handler: running
      600        400  handler > worker: running
    1,000      3,000  handler > worker > lock index > compactor: running
    4,000    695,000  handler > worker > lock index > compactor > disk: serving backup
  699,000    280,000  handler > worker > lock index > compactor > disk: serving compactor
  979,000     15,000  handler > worker > lock index > compactor: waiting for a core
  994,000      1,000  handler > worker > lock index > compactor: running
  995,000      4,600  handler > worker: running
  999,600        400  handler: running

share    ticks  cause
69.5%  695,000  disk: serving backup, behind lock index
28.0%  280,000  disk: serving compactor, behind lock index
 1.5%   15,000  compactor: waiting for a core, behind lock index
 0.5%    5,000  worker: running
 0.4%    4,000  compactor: running, behind lock index
 0.1%    1,000  own thread: running
```

`a > b` means that a was waiting for b. To see what many slow requests have in common, record a simulated server and rank its causes:

    tmp/blocked simulate -o tmp/server.trace
    tmp/blocked rank tmp/server.trace

```
100 of 10,000 requests took at least 105,145 ticks.

share  requests       ticks  worst id  cause
49.2%        50  32,942,671      3937  disk: serving compactor, behind lock index
35.1%        36   4,708,792      2618  disk: serving backup
13.8%        14   7,926,465      7438  disk: serving compactor
 0.6%       100     222,539      3972  worker: running
 0.4%        82     111,866      3945  disk: serving worker
 0.4%       100     100,154      7799  own thread: running
 0.2%        62     146,820      3919  compactor: running, behind lock index
 0.2%        62      76,540      3960  worker: waiting for a core
 0.1%        61      35,154      3964  own thread: waiting for a core
 0.0%        24      20,552      7458  worker: waiting for a core, behind lock index
 0.0%        56      23,278      7459  worker: running, behind lock index
```

`share` is the part of a slow request's time that the cause took, on average, so one freak delay can't outweigh what many requests share. `requests` is how many it delayed, and `worst id` is the one that it delayed most, which you can pass to `explain`. Names that match up to a slash, such as worker/1 and worker/2, count as one.

By default and with `--slowest`, just the share that was asked for is ranked, rounded up. Of the requests that tie at the cut, those with the lowest ids are taken, and if that leaves any out, the first line says so:

    The slowest 10 of 1,000 requests took at least 10 ticks. Tied and not ranked: 990.

## A device's work for others
While a thread on the path sleeps on a device, the device's work for other threads gets the blame only as long as the sleeper may be queued behind it. A tick of that work is unknown if both of these hold:
- At an earlier tick of this sleep, the device was serving the sleeper, or its own events leave it unknown.
- At no later tick of this sleep do its events show it serving the sleeper.

A turn of no ticks doesn't count, and idle ticks stay idle.

## Who had the cores
A path stops at "waiting for a core". With `--core-holders`, `explain` and `rank` follow that wait one step further, to the core that the thread got next:

    tmp/blocked pack examples/busy-cores.txt -o tmp/busy.trace
    tmp/blocked explain tmp/busy.trace 1 --core-holders

```
Request 1 took 100 ticks, from 0 to 100. Its own thread, handler/1, ran for 22.

after  ticks  critical path
    0     10  handler/1: running
   10     50  handler/1 > lock index > compactor > core 0: taken by batch/1
   60      6  handler/1 > lock index > compactor > core 0: idle
   66      4  handler/1 > lock index > compactor: running
   70     18  handler/1 > core 1: taken by batch/2
   88     12  handler/1: running

share  ticks  cause
50.0%     50  a core: taken by batch, behind lock index
22.0%     22  own thread: running
18.0%     18  a core: taken by batch
 6.0%      6  a core: idle, behind lock index
 4.0%      4  compactor: running, behind lock index
```

A thread holds a core while it's running after a `run` on that core, with only begins and ends since, and no event missing. Each tick of the wait is:
- `taken by NAME`, if exactly one thread holds the core, whatever events other threads have lost.
- `idle`, if no thread holds it and none could have. A thread could have if its own events leave the tick unknown, as after its stop, or if it's running but holds no core. One that's asleep right up to its stop, with no event missing, couldn't have.
- `unknown` otherwise, as when two threads hold it.

A wait that ends in a stop stays "waiting for a core". Among the causes, all cores count as one, whoever was waiting.

There's one exception here to the rule that lost events only turn blame into unknown. Two holders contradict each other, so losing the events of one may get the other named.

## The request that never finished
If you stop a recording because a request is stuck, that request has no `end`, so it's left out. With `--unfinished`, `explain` and `rank` count it as lasting from its `begin` up to its own thread's `stop`:

    tmp/blocked pack examples/hung.txt -o tmp/hung.trace
    tmp/blocked explain tmp/hung.trace --unfinished

```
Request 2 is unfinished after 1,000 ticks, from 100 to 1,100. Its own thread, handler/1, ran for at least 50.

after  ticks  critical path
    0     20  handler/1: running
   20    700  handler/1 > lock index > compactor > disk: serving compactor
  720     50  handler/1 > lock index > compactor: running
  770     30  handler/1: running
  800    200  handler/1: unknown

share  ticks  cause
70.0%    700  disk: serving compactor, behind lock index
20.0%    200  unknown
 5.0%     50  own thread: running
 5.0%     50  compactor: running, behind lock index

Threads, locks and devices whose recording ends without a stop: 1.
Requests unfinished when the recording stopped: 2.
Requests left out, for want of a matching begin and end: 1.
```

It's then a request like any other. It can be asked for by id, be picked as the slowest, and be counted and ranked, with or without `--core-holders`. Its ticks are blamed by the same rules, so a sleep that lasts until the stop is unknown, since there's no wakeup to follow.

A request is unfinished only if it began once and is known to have been going at the stop. It's still left out if its thread has no `stop`, or lost an event between the `begin` and the `stop`, since that event may have been its `end`.

## Commands
| Command | What it does |
|-|-|
| `explain TRACE [REQUEST]` | Prints the critical path of a request, or of the slowest one |
| `rank TRACE` | Ranks the causes of the slowest 1% of requests. `--slowest PERCENT` or `--at-least TICKS` chooses others |
| `simulate -o TRACE` | Records a simulated server. It takes `--requests`, `--cores`, `--seed`, and `--loss PERCENT` to lose events |
| `dump TRACE` | Prints a trace as text |
| `pack TEXT -o TRACE` | Turns that text back into a trace |

Only `explain` and `rank` take `--core-holders` and `--unfinished`. An input of `-` is standard input. The exit code is 1 for an invalid trace or a request that can't be explained, 2 for a wrong option or a file that can't be read or written, and 3 if the answer was printed but damaged pages had to be skipped. A closed pipe ends the command quietly, with 141. If `explain` finds no request to explain, it first says how many events are known to be missing, if any are.

`pack` refuses a text that declares no thread, lock or device, with exit code 1, and then neither creates nor changes its output. It also refuses to overwrite its input, but it can't tell that a pipe was fed from its own output file, as in `cat a.txt | blocked pack - -o a.txt`.

## Traces
A trace declares its threads, locks and devices, and then lists their events in order of time. In text, an event is `TICK NAME EVENT`, as in [the example](examples/slow-second.txt).

| Event | Of | Meaning |
|-|-|-|
| `run CORE`, `preempt`, `sleep` | a thread | It gets a core, loses it, or gives it up to wait |
| `wake NAME`, `alarm` | a thread | Its wait for that thread, lock or device, or for a timer, is over |
| `begin ID`, `end ID` | a thread | It begins or finishes a request. No two requests may have the same id |
| `grant THREAD`, `release` | a lock or a device | It now belongs to that thread, or to nobody |
| `stop` | any | The recording is over. `TICK stop` stops them all |
| `lost COUNT` | any | Only in text: that many of its events are missing here |

In the binary form, each thread, lock and device numbers its own events, so a lost event leaves a gap, and the time around it is labeled unknown. So is the time after a last event. An event takes about 7 bytes, in pages of 4 KB that each have a checksum. The layout is at the top of [src/trace_file.stet](src/trace_file.stet).

A recorder should begin by saying who holds each lock and device, with a `grant`, or that nobody does, with a `release`. The time before a lock's or a device's first event is unknown, unless that event is its `stop`.

Requests that overlap on one thread each get all of its waits, since a trace doesn't say which of them a wait was for.

The whole index is kept in memory. On four cores, ranking a 443 MB trace with 59 million events and 5 million requests takes about 4 seconds and 1.5 GB. Memory grows in proportion to the trace, plus the table of causes that's printed, which repeats their names. With `--core-holders`, that ranking takes about 1.5 times as long and 1.8 GB, and memory grows in the same way, however many threads and cores there are.

Time can grow with the square of the trace, since each slow request's path is walked by itself, and each wait is followed to the end of its chain. Ranking 20,000 requests that all queue for one lock takes 2 seconds. One request that switches 8,000 times between chains that are 8,000 threads deep takes 1 second, and `explain` prints each of those chains in full. With `--core-holders`, requests that all wait for one core are slow in the same way as those that queue for one lock. With `--unfinished`, so are many requests that one thread never ends, since each lasts until its stop.

## What's proved, and what's tested
The proofs start at the events that are decoded from a trace, and stop at the path, the totals and the ranking, before those are put into words. They take the events at their word: a wakeup names what the thread was waiting for, and a lost event leaves a gap in the numbers. A tick's *chain* is who waited for whom, such as `handler > worker`, and its *state* is what the last of them was doing.

Proved, for every trace, with or without `--core-holders` and `--unfinished`:
- **Requests.** A request's begin, end and thread are those of its own two events. Every id that begins once and then ends once, on one thread, is a request, and without `--unfinished` no other is.
- **Unfinished requests.** `--unfinished` adds just the ids that begin once and never end, on a thread that has a stop and no event missing between the two. The path of each covers exactly the ticks from that begin to that stop. Each finished request is still there, with the same chain, state and core at every tick, and the same totals.
- **Coverage.** A critical path's pieces cover the request's duration exactly, with no gap or overlap.
- **Blame.** Every tick of a piece has the chain and the state that the events give it, by the short rule in [src/blame.stet](src/blame.stet).
- **No bystanders.** A chain begins with the request's own thread. At each tick, each later member either ended the sleep that the one before it was in, or held the lock that comes before it.
- **Last turns.** Once a device has served a sleeper for the last time in a sleep, its work for others gets no blame for that sleep. Just which ticks become unknown is the rule in [src/devices.stet](src/devices.stet), and the others keep their state.
- **Unknown time.** If missing events hide a tick of any thread, lock or device on the chain, that tick is labeled unknown. And the last member of a chain is never said to be doing what its own next event rules out, such as being free just before a release. A lock is called free, or a device idle, only if its latest event was a release, or its event number 0 is its stop.
- **Losses.** When events are lost, a request is either left out or keeps its begin and end, so a finished one is never taken for unfinished. Each of its ticks keeps its chain and state, or becomes unknown. This is proved only for requests that would be explained if nothing were lost. Losses can make two uses of an id look like one long request, or make a request that ended on another thread look unfinished.
- **Cores.** With `--core-holders`, each tick of a wait has the core and the holder that the events give it, by the rule in [src/cores.stet](src/cores.stet). The core is the one that the waiting thread got next. A thread is named only if its own events put it on that core then. A core is called idle only if missing events hide no thread, and each running thread is on another core.
- **Nothing else moves.** `--core-holders` changes no tick's chain or state. It only adds a core to the ticks that were waiting for one.
- **Losses and cores.** When events are lost, each tick of a wait for a core keeps its core and its holder, or stays idle, or becomes unknown. The one exception is a core with two or more holders, where one of them may get named.
- **Totals.** A request's total for each cause is the number of its ticks that have that cause, and the totals add up to its duration.
- **Ranking.** The slow requests are those that `--slowest` or `--at-least` asks for, apart from any of no ticks. A share is rounded up and no larger, ties at the cut go to the lowest ids, and the count of those that tie and aren't ranked is right. No request that's left unranked is slower than one that's ranked. Each tick of a slow request is counted once, for its own cause. Every cause that delayed one is listed once, largest share first, with the right ticks, number of requests and worst id. Its part of each request is rounded down to a billionth, which can break an exact tie. Adding up those parts is proved, and turning the sum into a percentage is only tested.
- **Freak delays.** A cause that delayed just one slow request comes below one that took at least P% of each of N slow requests, if N × P is over 100: say, 2% of each of 51. Requests that aren't ranked don't count, even if they tie with one that is, so in a trace of 100 requests, the slowest 1% may be just the freak.
- **No crash or hang.** Whatever a file's bytes, decoding it, indexing it and finding a path can't panic, and come to an end. Adding up a path can't panic either. They can still run out of memory, or take a long time.

The claims that check the rules themselves, on bystanders, last turns, unknown time, losses, cores, unfinished requests, unranked requests and freak delays, are in [src/promises.stet](src/promises.stet).

Only tested:
- That the rule for blame matches what really happened. Each tick is compared with what held the request up inside the simulated machine, and each core's holder with the thread that really had it.
- That decoding gives back the events that were written. Damage is tested to be refused or reported, and never to make up an event.
- All that's printed: each piece and total is compared with a plain model on random traces, and the ranking's table with worked examples. That includes that a core's or a device's lines which touch and read the same are one line, and that `--core-holders` leaves the first line of `explain` alone.
- That `--unfinished` breaks a finished request's path into the same lines, and the words and the closing line that it adds.
- The order of causes that tie, the counts of what's missing, and why a request was left out.
- That memory is in proportion to the trace, on traces with deep chains, many requests, finished or not, many causes, many cores, threads and losses, and many devices and turns.
- The command line, its options and its exit codes, the text form, what `pack` refuses, `simulate`, and that every command finishes.

Checked at run time: the indexes and arithmetic in printing, `pack`, `dump` and `simulate`, and in adding up the ranking's shares, which would overflow at 9 billion slow requests.
