# A request takes a second, though its own thread runs for only a millisecond. A tick is 1 µs.
thread handler
thread worker
thread compactor
thread backup
thread metrics
lock index
device disk

0 handler run 0
0 compactor run 1
0 backup run 2
0 metrics run 3           # It's busy throughout, but nobody waits for it.
50 index grant compactor
80 disk grant backup
80 backup sleep

1000 handler begin 1
1600 worker wake handler
1600 handler sleep
1600 worker run 0
2000 worker sleep         # It needs the index.
5000 compactor sleep      # Its write is queued behind the backup's.
700000 disk grant compactor
700000 backup wake disk
700000 backup run 2
980000 disk release
980000 compactor wake disk
995000 compactor run 1
996000 index grant worker
996000 worker wake index
996000 worker run 0
1000600 index release
1000600 handler wake worker
1000600 worker sleep
1000600 handler run 0
1001000 handler end 1
1001000 stop
