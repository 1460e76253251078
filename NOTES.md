# Notes

## Open questions about the spec
- **Does "popped exactly once" cover a consumer that crashes?** Here a completion counts as popped
  when it leaves the ring for a consumer's connection. If that consumer dies before it reads the
  reply, the completion is gone. Acknowledgments would save it, but only by popping it a second
  time and out of order, which the spec forbids.
- **Should a consumer that stops reading ever be cut off?** Here it never is, because that would
  lose the completions on their way to it. Until it reads or dies, it keeps those, which can be as
  many as the systems' buffers hold, and it keeps one of the consumers' connections.
- **Must the ring outlast the server?** The spec doesn't mention a disk, so the ring is in memory,
  and what it holds is lost when the server stops.
- **What happens when the ring is full?** The completion is refused at once and doesn't count as
  submitted. The producer isn't blocked, and nothing is overwritten. Refused producers aren't kept
  in line, so on a ring that stays nearly full, short completions can keep taking the room that a
  long one needs. The alternative is to block producers, first come, first served.

## Rules that must always hold
1. Every completion that was accepted is popped exactly once, unchanged, in the order of acceptance.
2. A consumer never receives padding, or anything else that nobody submitted.
3. No entry straddles the end of the ring. Padding fills the space up to the end first.
4. Head and tail are multiples of 16 and inside the ring, and the bytes in use never exceed its size.
5. A completion is refused as `full` only if there's no room for it, and then nothing changes.
6. Consumers are served first come, first served, and none is left waiting while there's a
   completion for it.
7. A consumer whose hang-up has reached the server takes no more completions. While it waits, all of
   its input is read, so its hang-up can't be held back.
8. A consumer that's slow to read loses nothing by it, unless the server stops first.
9. Clients can't run the server out of memory. They get `bye busy` first, and lose nothing by it.
10. However many producers there are, they leave room for consumers. However many consumers there
    are, they leave room for producers. Together they leave room for an operator.
11. A client that's turned away changes nothing in the ring.
12. After a stop, every accepted completion has reached a consumer's system, or is covered by the
    log, unless its consumer had died.

## Other rules
- Padding counts as in use until the long completion behind it is popped.
- A consumer's place in line is from when the server reads its `pop`. Pops that arrive on different
  connections at almost the same moment may be read in either order.
- The smallest ring is 48 bytes, because a smaller one could refuse a long completion while empty.
- A consumer may wait for a completion forever, and may stop reading for any length of time. Any
  other client that stops reading its replies for 60 seconds is disconnected.
- A client that isn't waiting for a reply gets `bye idle` after 60 seconds of silence.
- A consumer's connection isn't closed until its system has received all of its completions, unless
  the server stops first.
- A client whose first `submit` or `pop` gets `bye busy` is disconnected at once. If it's still
  sending, its connection is reset after the goodbye.
- Only so many consumers at a time may have over 16 KiB of other requests behind a waiting pop: about
  100 for each GiB beyond the ring, and none if the memory limit is under about 90 MiB.
- A request line is at most 256 bytes, not counting its LF or CR LF. Hex may be in either case, and
  is sent back in lower case.
- After SIGTERM, a `submit` gets `bye stopping`, even from a client that's past a limit.
- A stop waits 3.3 seconds for completions that are on their way, and a silent client's goodbye may
  wait as long. What a consumer's system hasn't acknowledged by then is counted as maybe lost.
- A consumer that dies after SIGTERM is counted in the log. So is one whose death the server can't
  see, as when its machine has lost power.
- If a stop cuts off another reply just behind a consumer's last completion, that completion may be
  counted although it arrived, since the system doesn't say how much of the reply it sent.
