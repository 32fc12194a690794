# blocked

A request took a second, although its own thread ran for a millisecond. `blocked` tells you where the rest of the time went. It reads a binary scheduler trace, follows the wakeups backward through lock holders, worker threads and devices, and assigns every tick of the request to whatever held it up.

## Explain a slow request
These commands build the program, turn an example into a binary trace, and explain its slowest request. Run them from the top of the project.

    stet build -o tmp/blocked
    tmp/blocked pack examples/slow-second.txt -o tmp/slow.trace
    tmp/blocked explain tmp/slow.trace

```
Request 1 took 1,000,000 ticks, from 1,000 to 1,001,000. Its own thread, handler, ran for 1,000.

    after      ticks  critical path
        0        600  handler: running
      600        400  handler > worker: running
    1,000      3,000  handler > worker > lock index > compactor: running
    4,000    695,000  handler > worker > lock index > compactor > disk: serving backup
  699,000    280,000  handler > worker > lock index > compactor > disk: serving compactor
  979,000     15,000  handler > worker > lock index > compactor: waiting for a core
  994,000      1,000  handler > worker > lock index > compactor: running
  995,000      4,600  handler > worker: running
  999,600        400  handler: running

share    ticks  cause
69.5%  695,000  disk: serving backup, behind lock index
28.0%  280,000  disk: serving compactor, behind lock index
 1.5%   15,000  compactor: waiting for a core, behind lock index
 0.5%    5,000  worker: running
 0.4%    4,000  compactor: running, behind lock index
 0.1%    1,000  own thread: running
```

The first table is the request's *critical path*, in order of time. Each line has a *chain*, in which `a > b` means that a was waiting for b, and then says what the last of them was doing. The second table adds up the ticks by *cause*, which is the end of a chain, with the nearest lock on the way to it. Here, most of the second went to a backup, which kept the lock's holder waiting for the disk.

## Find what many slow requests share
These commands record a simulated server, and rank the causes of its slowest 1% of requests. The output has a few more rows than are shown here.

    tmp/blocked simulate -o tmp/server.trace
    tmp/blocked rank tmp/server.trace

```
100 of 10,000 requests took at least 105,145 ticks.

share  requests       ticks  worst id  cause
49.2%        50  32,942,671      3937  disk: serving compactor, behind lock index
35.1%        36   4,708,792      2618  disk: serving backup
13.8%        14   7,926,465      7438  disk: serving compactor
 0.6%       100     222,539      3972  worker: running
```

`share` is the part of a slow request's time that the cause took, on average, so one freak delay can't outweigh what many requests share. `requests` is how many it delayed, and `worst id` is the one that it delayed most, which you can pass to `explain`. Names that match up to a slash, such as worker/1 and worker/2, count as one.

## Commands
| Command | What it does |
|-|-|
| `explain TRACE [REQUEST]` | Prints the critical path of a request, or of the slowest one |
| `rank TRACE` | Ranks the causes of the slowest 1% of requests. `--slowest PERCENT` or `--at-least TICKS` chooses others |
| `simulate -o TRACE` | Records a simulated server. It takes `--requests`, `--cores`, `--seed`, and `--loss PERCENT` to lose events |
| `dump TRACE` | Prints a trace as text |
| `pack TEXT -o TRACE` | Turns that text back into a trace |

`explain` and `rank` take two more options. [`--core-holders`](#who-had-the-core) says who had the core that a thread was waiting for, and [`--unfinished`](#requests-that-never-finished) includes the requests that were still going when the recording stopped.

An input of `-` is standard input. The exit code is 1 for an invalid trace or a request that can't be explained, 2 for a wrong option or a file that can't be read or written, and 3 if the answer was printed but damaged pages had to be skipped. A closed pipe ends the command quietly, with 141.

## What is proved
The proofs start at the events that are decoded from a trace, and stop before the results are put into words. They take the events at their word: a wakeup names what the thread was waiting for, and a lost event leaves a gap in the numbers. These hold for every trace, with or without the two options:

- **Every tick is counted once.** The requests are just those that the events record. A critical path covers its request's duration with no gap or overlap, and each tick goes to the total for its own cause.
- **No bystander is blamed.** Each member of a chain either ended the sleep of the one before it, or held the lock before it. Waits for a device or a core are divided by the [detailed rules](#detailed-rules) below.
- **Hidden time is unknown.** If missing events hide a tick of anything on the chain, that tick is labeled unknown. No lock is called free, and no device or core idle, on a guess.
- **Lost events don't move the blame.** A request is either left out or keeps its begin and end, and each of its ticks keeps its blame or becomes unknown. This has [two exceptions](#missing-events).
- **The two options only add.** `--core-holders` just divides the waits for a core, and `--unfinished` changes no finished request's blame or totals.
- **The right requests are ranked.** They're the ones that you asked for, and none that's left unranked is slower. Each of their causes is listed once, largest share first, with the right figures.
- **A shared cause outranks a freak delay.** A cause that delayed one ranked request comes below one that took at least P% of each of N ranked requests, if N × P is over 100.
- **No file crashes or hangs the analysis.** Decoding, indexing and finding a path can't panic, and come to an end. Adding up a path can't panic either. They can still run out of memory, or take a long time.

The rule for blame is in [src/blame.stet](src/blame.stet), and the claims that check the rules themselves are in [src/promises.stet](src/promises.stet).

## What is only tested
- The blame matches what really held a request up, and who really had each core, inside the simulated machine.
- Decoding gives back the events that were written. Damage is refused or reported, and never makes up an event.
- What's printed matches a plain model on random traces, or worked examples. That covers how a path is broken into lines, the percentages, the order of causes that tie, the counts of what's missing, and why a request was left out.
- Memory stays in proportion to the trace.
- The options, the exit codes, `pack`, `dump` and `simulate` work as described, and every command finishes.

The indexes and arithmetic in printing, `pack`, `dump`, `simulate` and the sum of the ranking's shares are checked as the program runs.

## Traces
A trace declares its threads, locks and devices, and then lists their events in order of time. In text, an event is `TICK NAME EVENT`, as in [the example](examples/slow-second.txt).

| Event | Of | Meaning |
|-|-|-|
| `run CORE`, `preempt`, `sleep` | a thread | It gets a core, loses it, or gives it up to wait |
| `wake NAME`, `alarm` | a thread | Its wait for that thread, lock or device, or for a timer, is over |
| `begin ID`, `end ID` | a thread | It begins or finishes a request. No two requests may have the same id |
| `grant THREAD`, `release` | a lock or a device | It now belongs to that thread, or to nobody |
| `stop` | any | The recording is over. `TICK stop` stops them all |
| `lost COUNT` | any | Only in text: that many of its events are missing here |

In the binary form, each thread, lock and device numbers its own events, so a lost event leaves a gap, and the time around it is labeled unknown. So is the time after a last event. An event takes about 7 bytes, in pages of 4 KB that each have a checksum. The layout is at the top of [src/trace_file.stet](src/trace_file.stet).

A recorder should begin by saying who holds each lock and device, with a `grant`, or that nobody does, with a `release`. The time before a lock's or a device's first event is unknown, unless that event is its `stop`.

## Detailed rules

### Which requests count
A request is explained if its id begins once and then ends once, on one thread. Other ids are counted and left out. Requests that overlap on one thread each get all of its waits, since a trace doesn't say which of them a wait was for.

### Ties in the ranking
By default and with `--slowest`, just the share that was asked for is ranked, rounded up. So in a trace of 100 requests, the slowest 1% may be just one freak. Of the requests that tie at the cut, those with the lowest ids are taken, and if that leaves any out, the first line says so:

    The slowest 10 of 1,000 requests took at least 10 ticks. Tied and not ranked: 990.

A cause's part of each request is rounded down to a billionth, which can break an exact tie between causes.

### A device's work for others
While a thread on the path sleeps on a device, the device's work for other threads gets the blame only as long as the sleeper may be queued behind it. A tick of that work is unknown if both of these hold:
- At an earlier tick of this sleep, the device was serving the sleeper, or its own events leave it unknown.
- At no later tick of this sleep do its events show it serving the sleeper.

A turn of no ticks doesn't count, and idle ticks stay idle.

### Who had the core
A path stops at "waiting for a core". `--core-holders` follows that wait one step further, to the core that the waiting thread got next, as in `handler/1 > core 1: taken by batch/2`. You can try it on an example:

    tmp/blocked pack examples/busy-cores.txt -o tmp/busy.trace
    tmp/blocked explain tmp/busy.trace 1 --core-holders

A thread holds a core while it's running after a `run` on that core, with only begins and ends since, and no event missing. Each tick of the wait is:
- `taken by NAME`, if exactly one thread holds the core, whatever events other threads have lost.
- `idle`, if no thread holds it and none could have. A thread could have if its own events leave the tick unknown, as after its stop, or if it's running but holds no core. One that's asleep right up to its stop, with no event missing, couldn't have.
- `unknown` otherwise, as when two threads hold it.

A wait that ends in a stop stays "waiting for a core". Among the causes, all cores count as one, whoever was waiting.

### Requests that never finished
If you stop a recording because a request is stuck, that request has no `end`, so it's left out. `--unfinished` counts it as lasting from its `begin` up to its own thread's `stop`. In this example, `explain` says "Request 2 is unfinished after 1,000 ticks":

    tmp/blocked pack examples/hung.txt -o tmp/hung.trace
    tmp/blocked explain tmp/hung.trace --unfinished

It's then explained and ranked like any other request. A sleep that lasts until the stop is unknown, since there's no wakeup to follow.

A request is unfinished only if it began once, never ended, and is known to have been going at the stop. It's still left out if its thread has no `stop`, or lost an event between the `begin` and the `stop`, since that event may have been its `end`.

### Missing events
If any events are known to be missing, an answer ends by counting them. If `explain` finds no request to explain, it gives that count first.

Lost events only turn blame into unknown, except where the whole trace would have contradicted itself:
- If two threads hold one core, losing the events of one may get the other named.
- A request that would have been left out may be explained. Losses can make two uses of an id look like one long request, or make a request that ended on another thread look unfinished.

### What `pack` refuses
`pack` refuses a text that declares no thread, lock or device, with exit code 1, and then neither creates nor changes its output. It also refuses to overwrite its input, but it can't tell that a pipe was fed from its own output file, as in `cat a.txt | blocked pack - -o a.txt`.

## Limits
The whole index is kept in memory. On four cores, ranking a 443 MB trace with 59 million events and 5 million requests takes about 4 seconds and 1.5 GB. Memory grows in proportion to the trace, plus the table of causes that's printed, which repeats their names. With `--core-holders`, that ranking takes about 1.5 times as long and 1.8 GB, and memory grows in the same way, however many threads and cores there are.

Time can grow with the square of the trace, since each slow request's path is walked by itself, and each wait is followed to the end of its chain. Ranking 20,000 requests that all queue for one lock takes 2 seconds. One request that switches 8,000 times between chains that are 8,000 threads deep takes 1 second, and `explain` prints each of those chains in full. With `--core-holders`, requests that all wait for one core are slow in the same way as those that queue for one lock. With `--unfinished`, so are many requests that one thread never ends, since each lasts until its stop.

The sum of the ranking's shares would overflow at 9 billion slow requests.
