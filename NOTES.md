# Notes

## Open questions
None.

## Rules that must always hold
1. The pieces of a critical path cover my request's duration exactly: no gap, no overlap, and nothing outside it.
2. Work that nobody on the path was waiting for gets no blame. That includes what a thread did before it took the lock that I was waiting for.
3. Time hidden by missing events is labeled unknown. Losing events never moves blame from one cause to another. The exceptions are a reused id and a core with two holders, both below.
4. The ranking counts every tick of every slow request once, and a cause that many of them share comes above one freak delay.
5. A damaged trace never crashes or hangs the command, and I'm told about the damage.
6. A thread is named as a core's holder only for ticks at which its own events put it on the very core that the waiting thread got next. Threads on other cores get no blame.
7. `--core-holders` only divides up the ticks that were "waiting for a core". Every other tick keeps its chain and state, the path still covers the request exactly, and the ranking still counts each tick once.
8. Losing events never turns a taken core into an idle one, an idle one into a taken one, or one holder into another.
9. The path of an unfinished request covers exactly the ticks from its begin to its own thread's stop.
10. A finished request has the same path and totals with `--unfinished` as without it.
11. Without `--unfinished`, no answer takes in an unfinished request, and the option costs no time or memory.
12. A device's work for others after a sleeper's last turn gets no blame for that sleep.
13. No request that's left unranked is slower than one that's ranked.

## Other rules
- The program defines the trace format and the machine: README.md has the format, and `simulate` runs the machine.
- There's no limit on a trace's size or a name's length. The slow traces that README.md gives are acceptable.
- A request lasts from its begin tick up to, but not including, its end tick.
- A request is explained only if its id has one begin and then one end, on the same thread. Others are counted and left out. Without `--unfinished`, so is one that's still going when the recording stops, though it may be the slowest of all.
- A request never moves to another thread. Work that it hands to other threads is found through their wakeups.
- A recorder may not use a request's id again, so such an id is left out. But if the end of one use and the begin of the next are both lost, what's left is explained as one long request, with blame for the time between the two uses.
- A wakeup is believed even if the waker's own events don't show it running then, so one that names the wrong thread gets that thread blamed.
- A wait for a thread is blamed on all that the thread did during the wait, including jobs that were ahead in its queue. A wait for a lock is blamed on whoever held it at each tick.
- A device ends the chain. The thread that it was serving is named, but not followed.
- A sleeper's last turn is looked for in the whole of its sleep, even the part that's outside the request or that nobody was waiting for. Each sleep has its own, even if the thread ran for no ticks between two.
- Lines that end at a device, and that touch and read the same, are one line.
- Before its event number 0, a thread counts as asleep, unless that event rules this out. The time before a lock's or a device's event number 0 is unknown, unless that's its stop, when it was free or idle throughout.
- Time is also unknown between two events that can't follow each other, such as a sleep and then a run or two releases, and where waits form a circle. A lock that's granted to a thread before that thread is woken makes such a circle.
- A damaged page is skipped, and its events count as missing. A damaged header is refused, and so is an intact page with an event that's malformed, out of order or names the wrong kind of thing, or with anything but zeros after its last event.
- A trace that's cut off exactly between two pages has no damaged page. It's reported as a recording without a stop.
- Missing events alone don't change the exit code. The output ends by counting them. If `explain` finds no request to explain, for whatever reason, their count is the first line on standard error, before any on damaged pages.
- A request of no ticks is never slow. If the slowest share reaches down to such requests, they're left out, aren't counted as tied, and the first line says "at least 1 tick".
- Of equally slow requests, `explain` picks the lowest id. Causes that tie are listed in order of first appearance.
- A cause is the end of a chain, with the nearest lock on the way to it. All unknown time is one cause.
- In text, a `lost` line has to be in order of time and before its actor's stop, like an event. So does each stop of a `TICK stop`, which is refused if any actor has stopped already.
- A `lost` that no event of its actor follows leaves no gap, so it isn't counted. It's reported as a recording without a stop.
- `pack` refuses to overwrite its input, even if standard input is redirected from that file.
- A text in which no line begins with `thread`, `lock` or `device` gets "the text declares nothing", whatever else is wrong with it. A binary trace that declares nothing is still read.

### With `--core-holders`
- Only `explain` and `rank` take the option. Without it, the path stops at "waiting for a core".
- A wait that ends in `run C` was for core C, whichever thread on the path was waiting, and even if that thread ran for no ticks since its last wait. A wait that ends in a stop stays "waiting for a core".
- A thread holds core C at a tick if it counts as running then, its latest `run` was `run C`, and it has had only begins and ends since, with no event missing.
- A core is taken if exactly one thread holds it, whatever events other threads have lost. It's idle if none holds it and none could have. Otherwise it's unknown.
- A thread could have held a core if its own events leave the tick unknown, as after its stop, or if it's running but holds no core. One that's asleep right up to its stop couldn't have, if no event is missing between that sleep and the stop. That includes a thread whose event number 0 is its stop.
- Two holders contradict each other, so losing the events of one may get the other named.
- The core ends the chain, and its number is printed without commas. Core lines that touch and would read the same are one line.
- In the totals and the ranking, all cores count as one, whoever was waiting. Holders are grouped up to the slash, the nearest lock is added, and a core's unknown ticks join the one cause `unknown`.
- The option changes neither the first line of `explain` nor which requests are slow.
- Ranking five million simulated requests takes at most about twice the time and memory that it does without the option. Memory stays in proportion to the trace, however many threads and cores it has.

### With `--unfinished`
- Only `explain` and `rank` take the option, with or without `--core-holders`.
- A request is unfinished if its id has one begin and no end on any thread, its thread has a stop, and none of that thread's events is missing between the begin and the stop. Earlier losses don't count, even at the same tick, and nor do those of other threads, locks and devices.
- It lasts from its begin up to that stop, and is then a request like any other: it can be asked for, be picked as the slowest, and be counted and ranked. One that begins at the tick of the stop has no ticks.
- Its ticks are blamed by the usual rules, so a sleep that lasts until the stop is unknown.
- The first line of `explain` says "is unfinished after" in place of "took". That of `rank` still says "took".
- A closing line counts all the trace's unfinished requests, slow or not, unless there are none. It comes just before the count of those left out, which doesn't include them.
- Any other request without a matching begin and end is still left out, and asking for it fails with the same message and exit code 1. That includes one whose own thread lost events after its begin, even if it really was stuck.
