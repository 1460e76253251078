# Reviews

## 2027-01-07, at ab2ca49
All on the built server, over loopback. S1 is the short record numbered 1, and L2 the long one
numbered 2.

### Bug: clients that got `bye busy` can shut out the operator and the producers
**Input.** Start with `STET_MEMORY=64M` and `--capacity 1024`, which allows 103 connections.
1. 77 consumers each send `pop long`, and wait. That's the consumers' whole share.
2. 60 more clients come one at a time. Each sends a `submit` and then a `pop`, which gets `bye busy`.
   From then on it stays connected, and sends `pop` every 50 ms, as one that's sending ahead would.
3. One new client sends `status`, and another sends a `submit`.

**The right answer** is a status line, and `ok`. No producer is left, and rule 10 in NOTES.md says
that any number of consumers leave room for producers and an operator. NOTES.md also says that a
client whose first `pop` gets `bye busy` is disconnected at once.

**What it did.** Both got `bye busy`, on every try for about 7.5 seconds. So did the `submit`s of the
last two clients in step 2. It takes 58 such clients, and 57 don't do it. Sending every 200 ms does
it too, but once a second doesn't. With 150 that reconnect when they're cut off, it keeps coming
back: 19 of 57 `status` requests and 18 of 57 `submit`s were refused in 16 seconds. No record was
seen to be lost.

**Clients that only pop can do the same.** Have 76 consumers wait in step 1. In step 2, have each
client send `pop long` and `pop short` in turn, 10,000 times each, which gets `bye busy` for sending
too far ahead. Step 3 is refused for as long. But 100 clients that are refused at their very first
request shut nobody out.

### For the owner to decide
- **Workers for one size can take every consumer's place, and then the ring is stuck.** With the same
  memory, 77 consumers wait in `pop long`, and S1 and L2 are submitted. Nobody can take S1, so L2
  waits behind it, and a new `pop short` or `pop` gets `bye busy`. That lasts until a waiting worker
  hangs up. It breaks no written rule, and README.md now mentions it. Should each size keep a place?
- **A size that nobody asks for holds up the other,** as NOTES.md's open question says. One worker can
  do that to itself: with S1 in the ring, `pop long` and then `pop short` on one connection get no
  answer. So workers for long completions stop whenever those for short ones are down.
- **Mixed pops can't be sent ahead without limit,** though the ticket only says that they may be sent
  ahead. With 64 MiB, 8,000 pairs of `pop short` and `pop long` were kept, and 10,000 got `bye busy`.
  With 24 GiB, 600,000 did.
- **A consumer that dies loses all that it was sent and hadn't read, with no trace.** One sent 5,000
  pops, read one completion and closed. The ring was empty, and the log of the stop said nothing. It's
  a settled rule, but nothing in the server ties the loss to what a worker was handling.
- **Pops that were sent ahead go on being served after SIGTERM, until the stop cuts them off.** A
  consumer far behind a 128 MiB ring, reading about 10,000 a second, got a broken line and a reset, with
  no goodbye. It missed 6,052 completions, just as the log said. Even one that read at full speed was
  reset. Stopping sooner would end them cleanly, but would deliver fewer.

### What was tried, and was right
- 48,000 random steps on rings of 48 to 160 bytes, with all three pops, submits, puts, hang-ups and
  resets. Each reply and status matched a separate model, as did the goodbyes and the log of a stop.
- 800,000 pops of mixed forms sent ahead, with `status` among them, cut at random bytes, with CR LF and
  lines of 256 bytes.
- Three producers and six consumers at once, with consumers leaving and coming back, and SIGTERM while
  busy, 40 times, some with 16 MiB. Each `ok` was popped once, in order, or was in the log.
- Floods of requests behind a pop in a busy pool, with 16 MiB, 128 MiB and no limit. Nothing was lost.
- 11,000 waiting consumers, and as many producers. Pops past those consumers kept their speed, and a
  stop said goodbye to all within a second.
- Producers that weren't reading at SIGTERM. Any that got a goodbye had an `ok` for each record.
- Bad and overlong lines, half a line for over a minute, SIGINT, SIGTERM twice, a 1 GiB ring, and a
  restart on the same port.

## 2027-01-07, second review, at 36c49d1
All on the built server, over loopback, and mostly where the first review didn't look. **I found no
new bug.** The code hasn't changed, so the one above is still open.

### For the owner to decide
Each of these follows from a rule or a gap that README.md or NOTES.md gives, and could hurt a user.
- **A worker that sends pops without end slows everyone down.** With one `yes pop` waiting on an empty
  1 MiB ring, the server used a whole core, since it reads all that a waiting consumer sends (rule 7).
  20,000 `submit`s, one at a time, took 18 seconds, and 32 with four such workers. With four that had
  each sent 20,000 pops and stopped, they took 0.5. On a 64 byte ring, a stream of `put`s to four
  workers fell from 93,000 a second to 2,800. Nothing was seen to be lost. README.md allows any number
  of pops ahead, and doesn't warn of this.
- **A producer can't always tell what was accepted, so sending again makes duplicates.** One sent
  60,000 `put`s, did nothing for 130 seconds, and then sent `status` and read. It got 36,844 `ok`s and
  a reset, but all 60,000 records were in the ring. Another put S5 on a full ring, gave up after a
  second and closed, three times over. S5 was then popped three times.
- **Producers that have closed keep their places for a while.** With 64 MiB and a full ring, 77 each
  sent a `put` and closed. A new producer's `put` got `bye busy` for over 80 seconds.
- **A worker can't hand a record back while a producer streams into a full ring.** It popped and then
  `put` 1,000 times, and got `full` each time, so it held the only copy. Another client's 1,000
  `submit`s all got `full` too. With no `put`s at all, short `submit`s on a nearly full ring kept a
  long one out 1,000 times in 1,000.
- **A client that puts before its first `pop` can block itself.** Five `put`s and five `pop`s in one
  write, on a 64 byte ring, got four `ok`s and then nothing. Rule 16 only helps from the first `pop`.
- **A script that sends `pop` and shuts down its sending side usually gets nothing,** even from a ring
  with plenty in it. 996 of 1,000 were closed with no reply, which looks like an empty ring, and 4 got
  a completion. Nothing was lost.
- **Monitors that stay connected can shut out the producers.** With 64 MiB, 77 waiting consumers and
  26 clients that had only asked for `status`, a new `submit` or `status` got `bye busy`.
- **SIGHUP ends the server with nothing in the log,** though the ring held a record. README.md only
  promises that log for SIGTERM, but an operator who finds it empty may think that nothing was lost.

### What was tried, and was right
- Plain pops against the build from before `pop short` (126ccaf), with 1 to 10,000 consumers. They're
  about as fast, except that a worker sending pops without end was up to 30% slower in single runs.
- Consumers that close or reset in 216 states, and waiting producers that reset in 32. Each connection
  was let go, and no stop counted a consumer that had already died.
- The first in line leaving just as its completion came, 3,000 times. Just one consumer got it, at once.
- 2,000 consumers in line for 40,000 records, 60 times. Each record came exactly once.
- 10,000 timed `put`s at once. None got `full` early, or over 8 ms late.
- Six million `put`s through a 48 byte ring, and 200,000 short connections, with 16 MiB. Nothing leaked.
- The largest ring that each memory limit from 16 MiB to 1 GiB allows, filled and then popped, and
  crowds sending far ahead beside rings of a half to three quarters of the memory.
- Crowds with 32 to 1,024 file descriptors, and from 200 loopback addresses. The operator got in.
- Stops with up to 10,000 consumers that weren't reading, which ended in time and never counted too
  few, and with streaming producers, which got an `ok` for just what the log reported.
- Waits of over a minute, the server paused for 70 seconds, lines cut short by a hang-up, HTTP and TLS
  strangers, odd spaces and numbers, and bad options.

I couldn't try clients at Internet addresses, which the listener limits differently, or a consumer
whose machine vanishes.
