road York Leeds Sheffield Derby
road York Hull
truck T7 at Hull

2:00 move T7 to York
4:00 move T7 to Leeds
7:00 move T7 to Sheffield
8:00 crash Leeds
9:00 tell T7 via Hull "Collect 12 pallets"
9:30 tell T7 via Hull "Use gate 4"
