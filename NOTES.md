# Notes

## Open questions
- SPEC.md gives no trace format, and no machine to record. So the program defines both: README.md has the format, and `simulate` runs the machine.
- Is the thread that occupied a core to blame for another's wait for it? Taken as no. The path follows only lock holders, worker threads and devices, so it stops at "waiting for a core".
- Can a request move from one thread to another? Taken as no, since SPEC.md speaks of "its own thread". Work that it hands to other threads is found through their wakeups.

## Rules that must always hold
1. The pieces of a critical path cover my request's duration exactly: no gap, no overlap, and nothing outside it.
2. Work that nobody on the path was waiting for gets no blame. That includes what a thread did before it took the lock that I was waiting for.
3. Time hidden by missing events is labeled unknown. Losing events never moves blame from one cause to another.
4. The ranking counts every tick of every slow request once, and a cause that many of them share comes above one freak delay.
5. A damaged trace never crashes or hangs the command, and I'm told about the damage.
