# Reviews

## 2027-01-08, at e1b0385
**No bug found.** All of this was tried on the built server, over real sockets:
- 2,000 whole games, checked move by move against a new model that tries every order of meals. They
  had 19,564 jams, 13,956 gifts, 593,923 refusals, ties, debts, and names such as Fork, Kant and 0.
- 300 games at once with the house, giving it utensils, and gifts to the seat of a player who quit.
- Lines of 256 and 257 bytes, CR LF, control bytes, telnet's bytes, HTTP, many lines in one write, a
  half-closed connection, a second `join`, four `start`s at once, and a restart during a dinner.
- The limits of 20 seconds, one minute and 10 minutes, in real time. The two-hour one wasn't tried.
- Ten clients flooding, one that never reads, and one address opening dinners until it was refused,
  at 14,185. Another player still got replies within 5 ms during the floods and on the full server.

### For the owner to decide
README.md or NOTES.md names each of these, so none is a bug, but each could hurt a player.
1. **Should guesses at a table's name be limited?** Ann said `join ann oak`. A stranger who tried
   three-letter names in order found her in under 3 seconds (9,475 connections, on the same
   machine), and said `start` before her friends could sit down.
2. **Should a pause in the middle of a line cost a seat?** A player at dinner sent `lo` and stopped.
   A minute later they were disconnected, 32 seconds into their own turn, and a seat can't be had
   back. Had they sent nothing, they'd have kept it. This needs a client that sends each key as it's
   typed, but any dropped connection loses the seat too.
3. **May the house's move give away a late player's cards?** Of 150 players who let the dinner's
   first turn run out, it took a spoon for 43. All 43 held sorbet or coconut.
4. **Should secret cards count toward a jam?** C held both spoons, with coconut and lobster. E took
   both nutcrackers, with two trifles. No order of meals could then feed either, but no jam was
   declared until both had queued, a round later.
5. **Is the fifth refusal of a gift wanted?** This is the open question in NOTES.md. After the
   ticket's opening, A says `spoon` and queues. B's `give spoon C` then gets `Sorry, someone else is
   next in the queue for a spoon.` The ticket doesn't list it, but it keeps SPEC.md's rule that
   queues are served in order.

### What's called proved
These three slips were planted together in a scratch copy, and all 144 claims were still proved. The
program has none of them, but README.md's list of what's proved seemed to rule them out.
- The fifth seat never gets a turn ("nobody is passed over").
- For one seat, the house makes no move and tells the guests something else ("the house makes one
  move", "told of that move and nothing else").
- A connection is sent another guest's messages, even from another table ("nobody outside that party
  or dinner is sent anything").

## 2027-01-08, at 3bc529d
**No bug found.** This review looked where the one above didn't, again on the built server:
- The two-hour limit, in real time. It came on time, and a player whose dinner began 5 seconds
  before it kept her seat. Five silent players heard their results after 93 minutes, and then had
  10 more.
- 4,000 dinners in a row on the same five connections, changing tables. Nothing carried over, the
  deals were even, no seat won much more than another, and memory stayed under 4 MB.
- 10,000 dinners with the house at once, half of them cut off by a reset partway. In each of the
  rest, all five seats had their 20 turns in order, and dinner took about 90 seconds. Opening and
  dropping 10,000 dinners six times over left memory level, at about 60 MB.
- Bursts of up to 8,000 people joining and leaving beside a waiting player, and 5,000 `help`s in one
  write. A player who read promptly was never cut off.
- First lines that resemble HTTP (`JOIN GET HTTP`), a line sent a byte at a time, a split CR LF at
  the size limit, a byte order mark, and players who take the names of the house's philosophers.
- Leaving by a reset, by half a line, by a long line, and by `quit` with more lines behind it.
- A server with only 128 files, filled from 200 addresses. It evicted a visitor who had sent
  nothing, and kept a seated player.
- SIGTERM and SIGINT during 100 dinners, a server frozen past a turn's deadline with the move
  already sent (it counted), a port in use, and bad options.

### For the owner to decide
NOTES.md names each of these rules, so none is a bug. The five questions above are still open.
1. **Should a stranger be able to push a slow reader out of a party?** Ann said `join ann`, and read
   steadily at 125 KB a second. A stranger kept connecting, saying `join bob` and hanging up, and
   Ann was sent two lines each time. In three tries of three, she read `You have fallen too far
   behind. Goodbye.` in about 4 seconds, and lost her seat. That took about 16,000 connections, on
   the same machine.
2. **Should anyone be able to start the open table's dinner, and leave?** A stranger sent `join x`,
   `start` and `quit` whenever someone sat down. All 20 people who came for company were put into
   separate dinners with the house. Unlike at a named table, there's no name to guess.
3. **Should a player be able to change tables before dinner?** After the slip `join ann okk`, `join
   ann oak` gets `Sorry, you're seated, but dinner hasn't begun. Wait for others, or say 'start'.`
   Ann has to quit and connect again to reach her friends, and isn't told so. Likewise, `join mary
   ann` leaves Mary waiting alone at a table called ann.
