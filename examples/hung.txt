thread handler/1
thread handler/2
thread handler/3
thread compactor
thread batch
lock index
device disk
0 handler/1 alarm
0 handler/1 run 0
0 handler/1 begin 1
0 compactor alarm
0 compactor run 2
0 index grant compactor
10 compactor sleep
10 disk grant compactor
40 handler/1 end 1
100 handler/1 begin 2
120 handler/1 sleep
300 handler/2 alarm
300 handler/2 run 1
300 handler/2 begin 3
310 batch alarm
310 handler/2 preempt
310 batch run 1
610 batch preempt
610 handler/2 run 1
640 handler/2 preempt
640 batch run 1
800 handler/2 stop
820 disk release
820 compactor wake disk
820 compactor run 2
870 index grant handler/1
870 handler/1 wake index
870 handler/1 run 0
880 compactor sleep
900 index release
900 handler/1 sleep
950 handler/3 alarm
950 handler/3 run 3
950 handler/3 begin 4
960 handler/3 sleep
1100 handler/1 stop
1100 compactor stop
1100 batch stop
1100 index stop
1100 disk stop
