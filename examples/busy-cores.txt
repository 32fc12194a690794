thread handler/1
thread handler/2
thread compactor
thread batch/1
thread batch/2
thread metrics
thread spare
lock index
0 metrics run 2
0 compactor run 0
0 index grant compactor
0 handler/1 run 1
0 handler/1 begin 1
5 batch/1 alarm
5 compactor preempt
5 batch/1 run 0
10 handler/1 sleep
10 batch/2 alarm
10 batch/2 run 1
40 batch/1 preempt
40 batch/1 run 0
60 batch/1 sleep
66 compactor run 0
70 index grant handler/1
70 handler/1 wake index
70 compactor sleep
88 batch/2 preempt
88 handler/1 run 1
100 index release
100 handler/1 end 1
100 handler/1 preempt
100 batch/2 run 1
100 handler/2 alarm
100 handler/2 run 0
100 handler/2 begin 2
105 batch/1 alarm
105 handler/2 preempt
105 batch/1 run 0
135 batch/2 sleep
135 handler/1 run 1
145 handler/1 sleep
145 handler/2 run 1
150 handler/2 end 2
150 stop
