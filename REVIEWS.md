# Reviews

## 2027-01-07, at ab2ca49
All on the built server, over loopback. S1 is the short record numbered 1, and L2 the long one
numbered 2.

### Bug: clients that got `bye busy` can shut out the operator and the producers
**Input.** Start with `STET_MEMORY=64M` and `--capacity 1024`, which allows 103 connections.
1. 77 consumers each send `pop long`, and wait. That's the consumers' whole share.
2. 60 more clients come one at a time. Each sends a `submit` and then a `pop`, which gets `bye busy`.
   From then on it stays connected, and sends `pop` every 50 ms, as one that's sending ahead would.
3. One new client sends `status`, and another sends a `submit`.

**The right answer** is a status line, and `ok`. No producer is left, and rule 10 in NOTES.md says
that any number of consumers leave room for producers and an operator. NOTES.md also says that a
client whose first `pop` gets `bye busy` is disconnected at once.

**What it did.** Both got `bye busy`, on every try for about 7.5 seconds. So did the `submit`s of the
last two clients in step 2. It takes 58 such clients, and 57 don't do it. Sending every 200 ms does
it too, but once a second doesn't. With 150 that reconnect when they're cut off, it keeps coming
back: 19 of 57 `status` requests and 18 of 57 `submit`s were refused in 16 seconds. No record was
seen to be lost.

**Clients that only pop can do the same.** Have 76 consumers wait in step 1. In step 2, have each
client send `pop long` and `pop short` in turn, 10,000 times each, which gets `bye busy` for sending
too far ahead. Step 3 is refused for as long. But 100 clients that are refused at their very first
request shut nobody out.

### For the owner to decide
- **Workers for one size can take every consumer's place, and then the ring is stuck.** With the same
  memory, 77 consumers wait in `pop long`, and S1 and L2 are submitted. Nobody can take S1, so L2
  waits behind it, and a new `pop short` or `pop` gets `bye busy`. That lasts until a waiting worker
  hangs up. It breaks no written rule, and README.md now mentions it. Should each size keep a place?
- **A size that nobody asks for holds up the other,** as NOTES.md's open question says. One worker can
  do that to itself: with S1 in the ring, `pop long` and then `pop short` on one connection get no
  answer. So workers for long completions stop whenever those for short ones are down.
- **Mixed pops can't be sent ahead without limit,** though the ticket only says that they may be sent
  ahead. With 64 MiB, 8,000 pairs of `pop short` and `pop long` were kept, and 10,000 got `bye busy`.
  With 24 GiB, 600,000 did.
- **A consumer that dies loses all that it was sent and hadn't read, with no trace.** One sent 5,000
  pops, read one completion and closed. The ring was empty, and the log of the stop said nothing. It's
  a settled rule, but nothing in the server ties the loss to what a worker was handling.
- **Pops that were sent ahead go on being served after SIGTERM, until the stop cuts them off.** A
  consumer far behind a 128 MiB ring, reading about 10,000 a second, got a broken line and a reset, with
  no goodbye. It missed 6,052 completions, just as the log said. Even one that read at full speed was
  reset. Stopping sooner would end them cleanly, but would deliver fewer.

### What was tried, and was right
- 48,000 random steps on rings of 48 to 160 bytes, with all three pops, submits, puts, hang-ups and
  resets. Each reply and status matched a separate model, as did the goodbyes and the log of a stop.
- 800,000 pops of mixed forms sent ahead, with `status` among them, cut at random bytes, with CR LF and
  lines of 256 bytes.
- Three producers and six consumers at once, with consumers leaving and coming back, and SIGTERM while
  busy, 40 times, some with 16 MiB. Each `ok` was popped once, in order, or was in the log.
- Floods of requests behind a pop in a busy pool, with 16 MiB, 128 MiB and no limit. Nothing was lost.
- 11,000 waiting consumers, and as many producers. Pops past those consumers kept their speed, and a
  stop said goodbye to all within a second.
- Producers that weren't reading at SIGTERM. Any that got a goodbye had an `ok` for each record.
- Bad and overlong lines, half a line for over a minute, SIGINT, SIGTERM twice, a 1 GiB ring, and a
  restart on the same port.
