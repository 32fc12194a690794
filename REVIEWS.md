# Reviews

## 2027-01-07, after `--unfinished` (604f64f)
No bug found.

### What was tried
- 86,000 runs of `explain` and `rank`, with each mix of `--core-holders` and `--unfinished`, against a separate tick-by-tick model. Its 6,000 random traces had losses, ties, circles, reused ids, early and missing stops, and threads named `stop` or `lost`. Some were encoded separately, and some went through `dump` and `pack`. Every line agreed, once the model kept unknown lines apart as in 11 below.
- 3,000 traces that were cut short, had bytes flipped, wiped, removed or inserted, or had a wrong byte under a right checksum. None caused a panic, and no damage made up an event or went unreported. A trace appended to itself was reported as damaged.
- The largest ticks, ids, cores and losses, wrong options, CR LF, links, a full disk, a trace replaced while it's read, and the program piped into itself.
- Five million simulated requests, which took at most 3 s and 1.8 GB with any option. A million requests open at once, 300,000 causes and 300,000 holders of one core each took under a second.

### For the owner to decide
Each of these was seen, and could hurt or puzzle a user. None is counted as a bug, since it's documented or could fairly be wanted. In a trace, `;` stands for a new line, and the declarations are left out.

1. **`pack` can replace a good file with what came through a pipe.** `blocked dump missing | blocked pack - -o good.trace` leaves an empty trace of 20 bytes in place of good.trace, and `pack` exits with 0. `cat a.txt | blocked pack - -o a.txt` replaces the text with its binary form. NOTES.md says that `pack` won't overwrite its input "even if that comes through standard input", which holds for `< a.txt` and not for a pipe. Should `pack` refuse an empty input, and should that rule be narrowed?
2. **One lost event hides the stuck request.** For `0 a run 0; 0 a begin 1; 5 a end 1; 6 a begin 2; 7 a lost 1; 8 a run 0; 1000 stop`, `explain --unfinished` shows request 1, of 5 ticks, and only counts request 2 as left out. This is the open question in NOTES.md.
3. **A deadlock names no lock.** For `0 a run 0; 0 b run 1; 0 a begin 1; 0 x grant a; 0 y grant b; 10 a sleep; 10 b sleep; 1000 stop`, `explain --unfinished` gives 99% unknown. The ticket asks for that, but a request that's stuck in a sleep gets no cause.
4. **In a small trace, a freak delay can be all that `rank` shows.** Of 100 requests, 99 spend 900 of 1,000 ticks on a disk, and one sleeps for 900,000. The slowest 1% is that one, so the disk isn't listed. With `--slowest 10` the disk comes first.
5. **Losses can join two uses of an id.** `0 a run 0; 0 a begin 1; 5 a lost 1; 6 a sleep; 900 a alarm; 900 a run 0; 901 a lost 1; 905 a end 1; 1000 stop` is one request of 905 ticks, with 894 blamed on the timer between the uses.
6. **A request that ended on another thread is called unfinished if that end is lost.** `0 a run 0; 0 b run 1; 0 a begin 1; 5 b end 1; 1000 stop` leaves it out. With `5 b lost 1` for the end, `--unfinished` says that it ran for 1,000 ticks. NOTES.md rules out requests that move, but doesn't list this among the exceptions to rule 3.
7. **A miss that leaves no gap doesn't stop a request from being unfinished.** In `0 a run 0; 0 a begin 1; 5 a sleep; 20 a run 0; 1000 stop`, the recorder plainly missed something between 5 and 20. Those ticks are unknown, but the 980 after them are blamed, unlike in 2.
8. **A recorder's wrong word is believed.** A wakeup that names a thread which was asleep then gets that thread blamed, with no warning. If two threads claim one core and one's events are lost, the other is named.
9. **A trace that's cut exactly between two pages exits with 0.** `rank` says only that recordings end without a stop, and `dump` says nothing.
10. **Many requests that one busy thread never ends are slow to rank.** For 100,000 in a trace of 2.8 MB, `rank --unfinished` takes 0.8 s, and with `--at-least 1` it takes 31 s on four cores.
11. **Two small things in the output.** Rounding can break an exact tie: with `--slowest 100`, a cause that took all of the last request comes above one that took 1/3 of the first and 2/3 of the second, though both show 33.3% and 3 ticks. And a circle of waits next to other unknown time can print as two lines in a row that read the same.
