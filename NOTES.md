# Notes

## Open questions about the spec
None.

## Rules that must always hold
1. Every completion that was accepted is popped exactly once, unchanged, in the order of acceptance.
   So a pop for one size never passes an older completion of the other.
2. A consumer never receives padding, or anything else that nobody submitted.
3. No entry straddles the end of the ring. Padding fills the space up to the end first.
4. Head and tail are multiples of 16 and inside the ring, and the bytes in use never exceed its size.
5. A completion is refused as `full` only if there's no room for it, or a producer is in line ahead
   of it. The refused record changes nothing in the ring.
6. The oldest completion goes to the consumer that has waited longest of those that can take its
   size, and none of those is left waiting while it's there. One that's waiting for the other size
   keeps its place, and holds nobody up.
7. A consumer whose hang-up has reached the server takes no more completions. While it waits, all of
   its input is read, so its hang-up can't be held back.
8. A consumer that's slow to read loses nothing by it, unless the server stops first.
9. Clients can't run the server out of memory. They get `bye busy` first, and lose nothing by it.
10. However many producers there are, they leave room for consumers. However many consumers there
    are, they leave room for producers. Together they leave room for an operator.
11. A client that's turned away changes nothing in the ring.
12. After a stop, every accepted completion has reached a consumer's system, or is covered by the
    log, unless its consumer had died.
13. No record is accepted ahead of one that's waiting in line. Until a stop, the first in line is
    never left waiting while there's room for it.
14. A record whose `put` got `ok` is popped exactly once, in the order of acceptance. One whose `put`
    got `full` or a goodbye is never popped.
15. However many producers wait, and whatever they send ahead, consumers and an operator can get in,
    and the server doesn't run out of memory. No producer gets `bye busy` for what it sends behind a
    waiting `put`.
16. A consumer never waits for room, since it may be the one that has to make it.
17. A request for one size is never answered with the other.
18. However many workers wait for one size, and however many producers there are, a worker that can
    take the other size can get in, and so can an operator. With under nine connections, the
    producers may leave room for only one consumer, and it's let in whatever it asks for (rule 10).
19. A producer or a consumer that's refused loses no `ok` and no completion by it. Once it has read
    its goodbye, it keeps nobody out for more than a second, whatever it sends.

## Other rules
- `pop short` and `pop long` are pops, so what's said of a `pop` here goes for all three forms.
- While more consumers ask for one size than for the other, the last place that a consumer could have
  is kept for one that can take the other. Each counts by its latest pop, whether or not it's waiting.
  A consumer that changes its form of pop is judged like a newcomer, and one that doesn't never is.
- A completion that `pop` has sent is popped, even if its consumer dies before reading it.
- A consumer that stops reading is never cut off. Until it reads or dies, it keeps its connection and
  the completions on their way to it. Any other client that stops reading its replies for 60 seconds
  is disconnected, even a producer that's in line.
- The ring isn't saved. What it holds is lost when the server stops.
- A `submit` on a full ring is refused at once, and keeps no place in line.
- A producer's place in line, and its time limit, are from when the server starts on its `put`. So
  each `put` that was sent ahead and has to wait joins the back of the line.
- A waiting record uses no bytes, and its padding isn't laid until it's accepted.
- A timed `put` never gets `full` before its time is up, unless it comes from a consumer.
- A waiting producer leaves the line when the server sees that its connection was reset, but not when
  it shuts down its sending side. After that, a reset is seen within 0.1 seconds, or as long for each
  1,000 producers in line.
- A `pop` behind a waiting `put` is like any other. If its client has shut down its sending side by
  then, the connection ends there, after the replies to the earlier requests (rule 7).
- Padding counts as in use until the long completion behind it is popped.
- A consumer's place in line is from when the server reads its `pop`. Pops that arrive on different
  connections at almost the same moment may be read in either order.
- The smallest ring is 48 bytes, because a smaller one could refuse a long completion while empty.
- A consumer may wait for a completion forever, and so may a producer for room.
- A client that isn't waiting for a reply gets `bye idle` after 60 seconds of silence.
- A consumer's connection isn't closed until its system has received all of its completions, unless
  the server stops first.
- A client whose first `submit`, `put` or `pop` gets `bye busy` is disconnected at once. If it's still
  sending, its connection is reset after the goodbye. A producer or a consumer that's refused a place
  is also disconnected at once, if its system has every reply and it has sent nothing further.
- Any other refused client has 0.3 seconds after its goodbye to finish sending, and keeps its place
  for that time unless it hangs up. The 60 seconds for a client that stops reading still apply.
- Clients that are neither producers nor consumers have no limit of their own.
- Any number of pops of one form may follow a waiting pop. The order of mixed forms has to be kept
  (rule 7) in bounded memory (rule 9), so each change of form counts toward the limit on what's sent
  ahead: one byte after a run of up to 31 pops, and one more each time the run is 128 times as long.
- Beside workers that send one pop without end, 20,000 submits that are sent one at a time take at
  most ten times as long. Such workers share about 200 MB a second of reading, so a hang-up behind
  megabytes of pops takes about 20 ms to arrive for each of them.
- Only so many consumers at a time may have over 16 KiB of that limit in use: about 100 for each GiB
  beyond the ring, and none if the memory limit is under about 90 MiB.
- A request line is at most 256 bytes, not counting its LF or CR LF. Hex may be in either case, and
  is sent back in lower case.
- After SIGTERM, a `submit` or a `put` gets `bye stopping`, even from a client that's past a limit. So
  does a `put` that was waiting, and its record isn't counted in the log.
- A request that reaches the server at almost the same moment as SIGTERM may count as before it.
- A stop waits 3.3 seconds for completions that are on their way, and a silent client's goodbye may
  wait as long. What a consumer's system hasn't acknowledged by then is counted as maybe lost.
- A consumer that dies after SIGTERM is counted in the log. So is one whose death the server can't
  see, as when its machine has lost power.
- If a stop cuts off another reply just behind a consumer's last completion, that completion may be
  counted although it arrived, since the system doesn't say how much of the reply it sent.
