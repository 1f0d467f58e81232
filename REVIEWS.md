# Reviews

## 2027-01-08, at e1b0385
**No bug found.** All of this was tried on the built server, over real sockets:
- 2,000 whole games, checked move by move against a new model that tries every order of meals. They
  had 19,564 jams, 13,956 gifts, 593,923 refusals, ties, debts, and names such as Fork, Kant and 0.
- 300 games at once with the house, giving it utensils, and gifts to the seat of a player who quit.
- Lines of 256 and 257 bytes, CR LF, control bytes, telnet's bytes, HTTP, many lines in one write, a
  half-closed connection, a second `join`, four `start`s at once, and a restart during a dinner.
- The limits of 20 seconds, one minute and 10 minutes, in real time. The two-hour one wasn't tried.
- Ten clients flooding, one that never reads, and one address opening dinners until it was refused,
  at 14,185. Another player still got replies within 5 ms during the floods and on the full server.

### For the owner to decide
README.md or NOTES.md names each of these, so none is a bug, but each could hurt a player.
1. **Should guesses at a table's name be limited?** Ann said `join ann oak`. A stranger who tried
   three-letter names in order found her in under 3 seconds (9,475 connections, on the same
   machine), and said `start` before her friends could sit down.
2. **Should a pause in the middle of a line cost a seat?** A player at dinner sent `lo` and stopped.
   A minute later they were disconnected, 32 seconds into their own turn, and a seat can't be had
   back. Had they sent nothing, they'd have kept it. This needs a client that sends each key as it's
   typed, but any dropped connection loses the seat too.
3. **May the house's move give away a late player's cards?** Of 150 players who let the dinner's
   first turn run out, it took a spoon for 43. All 43 held sorbet or coconut.
4. **Should secret cards count toward a jam?** C held both spoons, with coconut and lobster. E took
   both nutcrackers, with two trifles. No order of meals could then feed either, but no jam was
   declared until both had queued, a round later.
5. **Is the fifth refusal of a gift wanted?** This is the open question in NOTES.md. After the
   ticket's opening, A says `spoon` and queues. B's `give spoon C` then gets `Sorry, someone else is
   next in the queue for a spoon.` The ticket doesn't list it, but it keeps SPEC.md's rule that
   queues are served in order.

### What's called proved
These three slips were planted together in a scratch copy, and all 144 claims were still proved. The
program has none of them, but README.md's list of what's proved seemed to rule them out.
- The fifth seat never gets a turn ("nobody is passed over").
- For one seat, the house makes no move and tells the guests something else ("the house makes one
  move", "told of that move and nothing else").
- A connection is sent another guest's messages, even from another table ("nobody outside that party
  or dinner is sent anything").
