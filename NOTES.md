# Notes

## Open questions
- May a recorder use a request's id again? Taken as no, so such an id is left out. But if the end of one use and the begin of the next are both lost, what's left looks like one long request, and is explained as one, with blame for the time between the two uses. It can't be told from a real long request that lost two events. The alternative is to leave out every request whose thread lost two events during it.
- Should a wakeup be believed if the waker's own events don't show it running then? Taken as yes, since a recorder may date a wakeup after the waker has gone to sleep. So a wakeup that names the wrong thread gets that thread blamed. The alternative is to label the whole sleep unknown.
- Should a request that's still waiting when the recording stops be explained up to the stop? Taken as no, since it has no duration. It's counted and left out, though it may be the slowest of all.
- How large a trace has to be handled quickly, and how long may a name be? SPEC.md sets no limits, so there are none. README.md says which traces are slow.
- SPEC.md gives no trace format, and no machine to record. So the program defines both: README.md has the format, and `simulate` runs the machine.
- Is the thread that occupied a core to blame for another's wait for it? Taken as no. The path follows only lock holders, worker threads and devices, so it stops at "waiting for a core".
- Can a request move from one thread to another? Taken as no, since SPEC.md speaks of "its own thread". Work that it hands to other threads is found through their wakeups.

## Rules that must always hold
1. The pieces of a critical path cover my request's duration exactly: no gap, no overlap, and nothing outside it.
2. Work that nobody on the path was waiting for gets no blame. That includes what a thread did before it took the lock that I was waiting for.
3. Time hidden by missing events is labeled unknown. Losing events never moves blame from one cause to another.
4. The ranking counts every tick of every slow request once, and a cause that many of them share comes above one freak delay.
5. A damaged trace never crashes or hangs the command, and I'm told about the damage.

## Other rules
- A request lasts from its begin tick up to, but not including, its end tick.
- A request is explained only if its id has one begin and then one end, on the same thread. Others are counted and left out.
- A wait for a thread is blamed on all that the thread did during the wait, including jobs that were ahead in its queue. A wait for a lock is blamed on whoever held it at each tick.
- A device ends the chain. The thread that it was serving is named, but not followed.
- Before its event number 0, a thread counts as asleep, a lock as free and a device as idle. If that event rules this out, as a release does, the time before it is unknown.
- Time is also unknown between two events that can't follow each other, such as a sleep and then a run or two releases, and where waits form a circle. A lock that's granted to a thread before that thread is woken makes such a circle.
- A damaged page is skipped, and its events count as missing. A damaged header is refused, and so is an intact page with an event that's malformed, out of order or names the wrong kind of thing, or with anything but zeros after its last event.
- A trace that's cut off exactly between two pages has no damaged page. It's reported as a recording without a stop.
- Missing events alone don't change the exit code. The output ends by counting them.
- The slowest share of requests is rounded up, and takes in all that tie with its fastest. A request of no ticks is never slow.
- Of equally slow requests, `explain` picks the lowest id. Causes that tie are listed in order of first appearance.
- A cause is the end of a chain, with the nearest lock on the way to it. All unknown time is one cause.
- In text, a `lost` line has to be in order of time and before its actor's stop, like an event. So does each stop of a `TICK stop`, which is refused if any actor has stopped already.
- A `lost` that no event of its actor follows leaves no gap, so it isn't counted. It's reported as a recording without a stop.
- `pack` refuses to overwrite its input, even if that comes through standard input.
