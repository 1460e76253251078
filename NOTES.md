# Notes

## Open questions about the spec
None.

## Rules that must always hold
1. Every completion that was accepted is popped exactly once, unchanged, in the order of acceptance.
   So a pop for one size never passes an older completion of the other. A record that got `ok` was
   accepted, and one that got `full` or a goodbye is never popped.
2. A consumer never receives padding, anything else that nobody submitted, or a completion of a size
   that it didn't ask for.
3. No entry straddles the end of the ring. Padding fills the space up to the end first.
4. Head and tail are multiples of 16 and inside the ring, and the bytes in use never exceed its
   size.
5. A completion is refused as `full` only if there's no room for it, or a producer is in the queue
   ahead of it. The refused record changes nothing in the ring.
6. The oldest completion goes to the consumer that has waited longest of those that can take its
   size, and none of those is left waiting while it's there. One that's waiting for the other size
   keeps its place, and holds nobody up.
7. A consumer whose hang-up has reached the server takes no more completions. While it waits, all of
   its input is read, so its hang-up can't be held back.
8. A consumer that's slow to read loses nothing by it, unless the server stops first.
9. Clients can't run the server out of memory, however many wait and whatever they send ahead. They
   get `bye busy` first, and lose nothing by it. What a producer sends behind a waiting `put` only
   slows it down, and never gets it `bye busy`.
10. However many producers there are, waiting or not, they leave room for consumers. However many
    consumers there are, they leave room for producers. Together they leave room for an operator
    and, if the consumers all ask for one size, for one that can take the other. With under nine
    connections, the producers may leave room for only one consumer, and it's let in whatever it
    asks for.
11. A client that's turned away changes nothing in the ring.
12. After a stop, every accepted completion has reached a consumer's system, or is covered by the
    log, unless its consumer had died.
13. No record is accepted ahead of one that's waiting in the queue. Until a stop, the first in the
    queue is never left waiting while there's room for it.
14. A consumer never waits for room, since it may be the one that has to make it.
15. A producer or a consumer that's refused loses no `ok` and no completion by it. Once it has read
    its goodbye, it keeps nobody out for more than a second, whatever it sends.

## Other rules
These are the ones that neither SPEC.md nor README.md gives.

### Requests
- A request is at most 256 bytes of UTF-8, not counting its LF or CR LF. It may have any spaces or
  tabs around its words, and its hex may be in either case.
- A client that isn't waiting for a reply gets `bye idle` after 60 seconds of silence.
- A client that isn't a consumer is disconnected if it stops reading its replies for 60 seconds,
  even if it's in the queue or has been refused.

### Producers
- A producer's place in the queue, and its time limit, are from when the server starts on its `put`.
  So each `put` that was sent ahead and has to wait joins the back of the queue.
- A waiting record uses no bytes, and its padding isn't laid until it's accepted. Padding then
  counts as in use until that record is popped.
- A waiting producer leaves the queue when the server sees that its connection was reset. If it had
  shut down its sending side, that takes up to 0.1 seconds, or as long for each 1,000 producers in
  the queue.
- If a client has shut down its sending side while its `put` waits, its connection ends at any `pop`
  behind that, after the replies to the earlier requests (rule 7).

### Consumers
- A consumer's place in the queue is from when the server reads its pop. Pops that arrive on
  different connections at almost the same moment may be read in either order.
- A consumer's connection isn't closed until its system has received all of its completions, unless
  the server stops first.
- In the limit on what's sent ahead, a change of form counts as one byte after a run of up to 31
  pops, and one more each time the run is 128 times as long.
- Only so many consumers at a time may have over 16 KiB of that limit in use: about 100 for each GiB
  beyond the ring, and none if the memory limit is under about 90 MiB.
- Beside workers that send one pop without end, 20,000 submits that are sent one at a time take at
  most ten times as long. Such workers share about 200 MB a second of reading, so a hang-up behind
  megabytes of pops takes about 20 ms to arrive for each of them.

### Refusals
- A client whose first `submit`, `put` or pop gets `bye busy` is disconnected at once. If it's still
  sending, its connection is reset after the goodbye. A producer or a consumer that's refused a seat is also disconnected at once, if its system has every reply and it has sent nothing further.
- Any other refused client has 0.3 seconds after its goodbye to finish sending, and keeps its seat
  for that time unless it hangs up.

### Stopping
- After SIGTERM, a `submit` or a `put` gets `bye stopping`, even from a client that's past a limit.
- A request that reaches the server at almost the same moment as SIGTERM may count as before it.
- A stop waits 3.3 seconds for completions that are on their way, and a silent client's goodbye may
  wait as long. What a consumer's system hasn't acknowledged by then is counted as maybe lost.
- A consumer that dies after SIGTERM is counted in the log. So is one whose death the server can't
  see, as when its machine has lost power.
- If a stop cuts off another reply just behind a consumer's last completion, that completion may be
  counted although it arrived, since the system doesn't say how much of the reply it sent.
