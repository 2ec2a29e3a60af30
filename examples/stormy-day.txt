# Two trucks on a bad network. T7 comes back to Leeds, and T9 is stranded at a depot that stays down.
road Newcastle York Leeds Sheffield Derby Leicester
road York Hull Sheffield
road Leeds Manchester Stoke Derby
truck T7 at Newcastle
truck T9 at Stoke

2:00 move T7 to York
4:00 move T7 to Leeds
6:00 move T7 to Manchester
8:00 move T7 to Leeds
11:00 move T7 to Leicester

3:00 move T9 to Derby
7:00 move T9 to Hull

11:30 crash Leeds
11:45 lose 20%
11:45 duplicate 30%
11:45 delay 1s to 6s
13:00 crash Hull
14:00 restart Leeds
14:00 lose 0%
14:00 duplicate 0%
14:00 delay 1s to 1s

12:00 tell T7 via Newcastle "Refuel before the M1"
12:30 tell T9 via Leicester "Wait for the ferry"
15:00 tell T9 via Leicester "The ferry is canceled"
