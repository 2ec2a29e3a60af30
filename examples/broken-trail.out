#1 "Collect 12 pallets" for T7, sent via Hull at 09:00:00
  Chase 1
    09:00:00  Hull forwards it to York (move 1)
    09:00:01  York forwards it to Leeds (move 2)
    09:00:11  York tries again
    09:00:21  York tries again
    09:00:31  York gets no answer from Leeds
    09:00:31  York searches within 1 road: Leeds, Hull
    09:00:41  York searches within 2 roads: Leeds, Hull, Sheffield
    09:00:43  Sheffield tells York that T7 went to Sheffield (move 3)
    09:00:51  York forwards it to Sheffield (move 3)
    09:00:52  Sheffield offers it to T7
    09:00:53  T7 SHOWS it. Trail: Hull > York (move 1) > Sheffield (move 3)
    09:00:55  Hull takes a shortcut to Sheffield (move 3)
    09:00:55  Hull hears that it was delivered

#2 "Use gate 4" for T7, sent via Hull at 09:30:00
  Chase 1
    09:30:00  Hull forwards it to Sheffield (move 3)
    09:30:01  Sheffield offers it to T7
    09:30:02  T7 SHOWS it. Trail: Hull > Sheffield (move 3)
    09:30:04  Hull hears that it was delivered

At 11:30:00: 2 sent, 2 shown, 0 still waiting.
Packets: 33 sent, 0 lost by the network, 0 duplicated.
