# Notes

## Rules that must always hold
1. The pieces of a critical path cover my request's duration exactly: no gap, no overlap, and nothing outside it. An unfinished request lasts from its begin to its own thread's stop.
2. Work that nobody on the path was waiting for gets no blame. That includes what a thread did before it took the lock that I was waiting for, and a device's work for others after the sleeper's last turn. A thread is named as a core's holder only for ticks at which its own events put it on the very core that the waiting thread got next.
3. Time hidden by missing events is labeled unknown. Losing events never moves blame from one cause to another, so it never turns a taken core into an idle one, an idle one into a taken one, or one holder into another. README.md gives the exceptions: a core with two holders, and an id that's reused or ends on another thread.
4. The ranking counts every tick of every slow request once, and a cause that many of them share comes above one freak delay. No request that's left unranked is slower than one that's ranked.
5. A damaged trace never crashes or hangs the command, and I'm told about the damage.
6. `--core-holders` only divides up the ticks that were "waiting for a core". Every other tick keeps its chain and state, and neither the first line of `explain` nor the choice of slow requests changes.
7. `--unfinished` only adds requests, so a finished one has the same path and totals with it as without it. Without it, no answer takes in an unfinished request, and the option costs no time or memory.

## Other rules

### Requests
- A request lasts from its begin tick up to, but not including, its end tick. An unfinished one that begins at the tick of its thread's stop has no ticks.
- A request never moves to another thread. Work that it hands to other threads is found through their wakeups.
- If an id is used twice, and the end of one use and the begin of the next are both lost, the time between the two uses is blamed like the rest.
- Only its own thread's losses after its begin keep a request from being unfinished. Earlier ones don't, even at the same tick.
- Of equally slow requests, `explain` picks the lowest id.
- A request of no ticks is never slow. If the slowest share reaches down to such requests, they're left out, aren't counted as tied, and the first line says "at least 1 tick".

### Blame
- A wakeup is believed even if the waker's own events don't show it running then, so one that names the wrong thread gets that thread blamed.
- A wait for a thread is blamed on all that the thread did during the wait, including jobs that were ahead in its queue. A wait for a lock is blamed on whoever held it at each tick.
- A device or a core ends the chain. The thread that had it is named, but not followed.
- A sleeper's last turn is looked for in the whole of its sleep, even the part that's outside the request or that nobody was waiting for.
- Each sleep has its own last turn, and each wait for a core has its own core, even if the thread ran for no ticks between two.
- Before its event number 0, a thread counts as asleep, unless that event rules this out. So a thread whose event number 0 is its stop couldn't have held a core before it. Such a lock or device was free or idle throughout.
- Time is also unknown between two events that can't follow each other, such as a sleep and then a run or two releases, and where waits form a circle. A lock that's granted to a thread before that thread is woken makes such a circle.

### What's printed
- Lines that end at a device or a core, and that touch and read the same, are one line.
- A core's number is printed without commas.
- All unknown time is one cause, including a core's. Causes that tie are listed in order of first appearance.
- The first line of `rank` says "took" even of unfinished requests.
- With `--unfinished`, a closing line counts all the trace's unfinished requests, slow or not, unless there are none. It comes just before the count of those left out, which doesn't include them.
- Missing events alone don't change the exit code. If `explain` finds no request to explain, for whatever reason, their count comes before any line on damaged pages, on standard error.

### Damaged and wrong input
- A damaged page's events count as missing. A damaged header is refused, and so is an intact page with an event that's malformed, out of order or names the wrong kind of thing, or with anything but zeros after its last event.
- A trace that's cut off exactly between two pages has no damaged page. It's reported as a recording without a stop.
- In text, a `lost` line has to be in order of time and before its actor's stop, like an event. So does each stop of a `TICK stop`, which is refused if any actor has stopped already.
- A `lost` that no event of its actor follows leaves no gap, so it isn't counted. It's reported as a recording without a stop.
- `pack` refuses to overwrite its input even if standard input is redirected from that file.
- A text in which no line begins with `thread`, `lock` or `device` gets "the text declares nothing", whatever else is wrong with it. A binary trace that declares nothing is still read.

### Size and speed
- There's no limit on a trace's size or a name's length. The slow traces that README.md gives are acceptable.
- With `--core-holders`, ranking five million simulated requests takes at most about twice the time and memory that it does without.
