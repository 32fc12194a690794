# Reviews

## 2027-01-07, after `--unfinished` (604f64f)
No bug found.

### What was tried
- 86,000 runs of `explain` and `rank`, with each mix of `--core-holders` and `--unfinished`, against a separate tick-by-tick model. Its 6,000 random traces had losses, ties, circles, reused ids, early and missing stops, and threads named `stop` or `lost`. Some were encoded separately, and some went through `dump` and `pack`. Every line agreed, once the model kept unknown lines apart as in 11 below.
- 3,000 traces that were cut short, had bytes flipped, wiped, removed or inserted, or had a wrong byte under a right checksum. None caused a panic, and no damage made up an event or went unreported. A trace appended to itself was reported as damaged.
- The largest ticks, ids, cores and losses, wrong options, CR LF, links, a full disk, a trace replaced while it's read, and the program piped into itself.
- Five million simulated requests, which took at most 3 s and 1.8 GB with any option. A million requests open at once, 300,000 causes and 300,000 holders of one core each took under a second.

### For the owner to decide
Each of these was seen, and could hurt or puzzle a user. None is counted as a bug, since it's documented or could fairly be wanted. In a trace, `;` stands for a new line, and the declarations are left out.

1. **`pack` can replace a good file with what came through a pipe.** `blocked dump missing | blocked pack - -o good.trace` leaves an empty trace of 20 bytes in place of good.trace, and `pack` exits with 0. `cat a.txt | blocked pack - -o a.txt` replaces the text with its binary form. NOTES.md says that `pack` won't overwrite its input "even if that comes through standard input", which holds for `< a.txt` and not for a pipe. Should `pack` refuse an empty input, and should that rule be narrowed?
2. **One lost event hides the stuck request.** For `0 a run 0; 0 a begin 1; 5 a end 1; 6 a begin 2; 7 a lost 1; 8 a run 0; 1000 stop`, `explain --unfinished` shows request 1, of 5 ticks, and only counts request 2 as left out. This is the open question in NOTES.md.
3. **A deadlock names no lock.** For `0 a run 0; 0 b run 1; 0 a begin 1; 0 x grant a; 0 y grant b; 10 a sleep; 10 b sleep; 1000 stop`, `explain --unfinished` gives 99% unknown. The ticket asks for that, but a request that's stuck in a sleep gets no cause.
4. **In a small trace, a freak delay can be all that `rank` shows.** Of 100 requests, 99 spend 900 of 1,000 ticks on a disk, and one sleeps for 900,000. The slowest 1% is that one, so the disk isn't listed. With `--slowest 10` the disk comes first.
5. **Losses can join two uses of an id.** `0 a run 0; 0 a begin 1; 5 a lost 1; 6 a sleep; 900 a alarm; 900 a run 0; 901 a lost 1; 905 a end 1; 1000 stop` is one request of 905 ticks, with 894 blamed on the timer between the uses.
6. **A request that ended on another thread is called unfinished if that end is lost.** `0 a run 0; 0 b run 1; 0 a begin 1; 5 b end 1; 1000 stop` leaves it out. With `5 b lost 1` for the end, `--unfinished` says that it ran for 1,000 ticks. NOTES.md rules out requests that move, but doesn't list this among the exceptions to rule 3.
7. **A miss that leaves no gap doesn't stop a request from being unfinished.** In `0 a run 0; 0 a begin 1; 5 a sleep; 20 a run 0; 1000 stop`, the recorder plainly missed something between 5 and 20. Those ticks are unknown, but the 980 after them are blamed, unlike in 2.
8. **A recorder's wrong word is believed.** A wakeup that names a thread which was asleep then gets that thread blamed, with no warning. If two threads claim one core and one's events are lost, the other is named.
9. **A trace that's cut exactly between two pages exits with 0.** `rank` says only that recordings end without a stop, and `dump` says nothing.
10. **Many requests that one busy thread never ends are slow to rank.** For 100,000 in a trace of 2.8 MB, `rank --unfinished` takes 0.8 s, and with `--at-least 1` it takes 31 s on four cores.
11. **Two small things in the output.** Rounding can break an exact tie: with `--slowest 100`, a cause that took all of the last request comes above one that took 1/3 of the first and 2/3 of the second, though both show 33.3% and 3 ticks. And a circle of waits next to other unknown time can print as two lines in a row that read the same.

## 2027-01-07, a second look at the same code (12efa71)
No bug found. This review looked where the one above didn't.

### What was tried
- 20,000 text traces with wrong, huge or odd words, control bytes, and lines that were repeated, removed or cut. `pack` either refused one with a line number, or kept its events through `dump`, and then `explain` and `rank` ran without a panic.
- 1,000 runs of `simulate`, on 1 to 60 cores. No core had two holders, every request ended, no tick was unknown, and `--loss` only removed events.
- Files over 4 GB. A trace of 46 million requests was ranked in 14 s and 14 GB, and 4.6 GB of text went through `dump` and `pack` byte for byte. On five million requests, `--core-holders` stayed within twice the time and memory, with 1 core, 65,535 cores or half the events lost.
- Whole pages that were repeated, swapped or removed, and 1,729 traces that begin as one run and go on as another. Each was refused, or its loss was reported.
- Closed and non-blocking streams, named pipes, a socket, odd file names and option values, two writers of one file, and a kill while writing. The output file was always the old one or a whole new one.
- A million ids, cores or names in patterns that could slow a hash table or a sort, and a name of 1 MB. Each took about a second or less.

### For the owner to decide
These go on from the list above, and are written in the same way. Each was seen, and is documented or could fairly be wanted.

12. **A recording that starts on a busy machine gets wrong causes, with no warning.** Say that b took a lock before the recording, and hands it straight to a: `0 a begin 1; 0 a sleep; 900 l grant a; 900 a wake l; 900 a run 0; 910 a end 1; 910 stop`. The answer is 98.9% `lock l: free`. Likewise a disk that was already at work is `idle`, and so is a core whose holder has no event but its stop. NOTES.md gives the rule, but README.md doesn't tell a recorder to begin with who holds what. Should the time before a first event be unknown?
13. **Ties can make every request slow, and bury the slow ones.** Of 1,000 requests, 991 take 10 ticks, and 9 wait 100,000 more for a disk. `rank` takes all 1,000 as the slowest 1%, and gives `own thread: running` 99.1% and the disk 0.9%. A coarse clock makes such ties likely. `--at-least` gets around it, but `--slowest 0.5` is refused.
14. **A little damage can cost the whole trace.** In the default simulated trace, one page that's repeated, or two that are swapped, gets it all refused with exit code 1. So does one wrong byte in the header, or a page of eight 0xFF bytes and then zeros, which passes its checksum. Removing the byte at offset 5,000 loses 174 of the 175 pages, and a newline added at the end loses the last page, with every stop. All of these are reported.
15. **Work that the request may not have needed can get the blame.**
    - A device is blamed for whomever it serves until the wakeup, even after the request's own turn. `0 a begin 1; 0 a sleep; 0 disk grant a; 10 disk grant backup; 900 a wake disk; 900 a run 0; 900 a end 1; 900 stop` gives 98.9% `disk: serving backup`. A device that works on several operations at once would look like this.
    - If a timer thread delivers the wakeup, its own waits are blamed, such as 800 ticks of `disk: serving backup` in a sleep of 900.
    - Requests that overlap on one thread, as in an event loop, are each blamed on all of that thread's waits. Neither README.md nor NOTES.md mentions them.
16. **A slow handoff of a lock is unknown, though nothing is missing.** `0 b run 1; 0 l grant b; 0 a begin 1; 0 a sleep; 10 l grant a; 900 a wake l; 900 a run 0; 900 a end 1; 900 stop` gives 98.9% `unknown`, and no closing line says why.
17. **Grouping by the slash can merge causes or split one.** The devices dev/sda and dev/sdb are one cause, `dev`, so `rank` can't say which is slow. A pool named worker-0 to worker-49 is 50 causes of 1.9% each, below a timer at 3.8%. Named with slashes, it comes first, with 96.2%.
18. **An event loop with many open requests is slow to rank.** For 200,000 equally long requests on one thread, in a trace of 8 MB, `rank` takes 1.6 s if 1,000 are open at a time, and 20 s if 10,000 are.
19. **Two small things.** If a request's begin and end are both lost, `explain` says "the trace has no request 1", and doesn't mention that events are missing. And Ctrl-C while `simulate` writes can leave a hidden `.saving~` file, of 297 MB in one try, until that output is next written.
