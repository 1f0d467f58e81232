# Notes

## Rules that must always hold
1. Every utensil is on the table or in exactly one hand.
2. Queues are served in order, and nobody waits for a utensil that is lying on the table.
3. Nobody is named in a jam if some order of finishing meals could free them.
4. Nobody is left stuck: a jam is caught at the request that completes it, and only the diner who
   made that request is fined.
5. Tokens only enter play by a meal and leave by a fine. What I pay for waiting, the holders get.
6. Nobody sees my cards until I eat them.
7. Nobody moves out of turn, or eats a dish without its card and its utensils.
8. I only ever dine with people who asked for the same table as I did, and with the house.
9. Nothing that someone says or does at another table starts my dinner, changes my party, or changes
   what I read, short of their joining my table.
10. Nobody learns my table's name from the server unless they gave that name themselves.
11. I'm never trapped in a queue: on each of my turns there I may fold. That changes nobody's
    tokens, leaves nobody stuck, and keeps the others in order.
12. I pay for waiting only when I, or the house for me, choose to wait, and the holders get all of
    it.
13. Nobody else learns which card I gave up, or which I drew.
14. A gift moves one utensil, from my hand to that of the diner whom I named. It changes nobody's
    tokens or cards.
15. Whether a gift is accepted tells me nothing about anyone's cards.
16. I'm never put into a dinner of fewer than five people unless I've said `start` since I last sat
    down.
17. I have one seat at most, at the table of my last accepted `join`. The party that I leave doesn't
    learn where I went.
18. While I wait for dinner and keep reading, nothing that another player says costs me my seat.
    But a client that accepts nothing for a minute is disconnected, even if it's only reading very
    slowly.

## Other rules
- Secret cards don't count toward a jam. It's worked out from the hands and the queues, supposing
  that any diner outside a queue can finish a meal. So diners whose cards already doom them aren't
  named until the last of them has joined a queue.
- After a jam, the fined diner leaves the queue and puts everything down, and dinner goes on.
- A diner in a queue has a turn like anyone else, on which they can only wait or fold. Nobody else
  can do either, and a diner who is handed their utensil before their turn has an ordinary one.
- A move gets the first refusal that applies: it's ill-formed, the player isn't at a dinner, it's
  out of turn, it's the wrong kind for being in or out of a queue, it's a gift to nobody else at the
  dinner, a card or utensils rule it out, or it's a gift that would jump a queue. So `request knife`
  from a queue is told how to request, and not to wait or fold.
- A gift that would jump a queue gets "Sorry, someone else is next in the queue for a fork." One to
  the diner at the front takes them out of the queue, and is told in the same one line as any gift.
- A seat that the house has taken over is still given to by its player's name.
- In a queue, the house folds if that seat has already waited since it last joined a queue, and the
  diners whom it would pay outnumber the others who are queuing for a kind of utensil that it holds.
  Otherwise it waits. A wait counts whether the player or the house chose it. The house never gives
  up on a card.
- Everyone who is stuck is named, including a diner with empty hands who is queuing behind the jam.
- A diner can go into debt, so waiting and jamming always cost something. A tie is a shared win.
- A diner may request a utensil that their cards don't need, unless they already hold every copy.
- The deck has three cards of each dish, and a card that's eaten or given up is shuffled back in
  after its replacement is drawn, which may be another of the same dish. Seats are drawn by lot.
- A diner's or a table's name is 1 to 16 of a-z and 0-9. Names and commands ignore case, and a
  table's name is shown in lower case. A diner's name need only be unique in their own party.
- One party gathers at the open table, and one under each name that's asked for. No name leads to
  the open table, not even `open`.
- A table's name is free again as soon as nobody is waiting there. Whoever then joins under it
  begins a new party.
- A named table's "Seated" lines give its name, and so does the invitation to dine again when its
  dinner ends or is called off. "Sorry, you have no seat" gives it to someone whose last seat on
  this connection was there.
- All tables share the server's capacity, so a crowd at others can slow a reply, or leave no room
  for a friend to connect.
- The house sees only the cards of the seat that it's moving for, and takes a second over each move.
  It uses a late player's cards to choose their move, even though that move may give a card away.
- A player who leaves or is disconnected can't get their seat back. A dinner ends when its last
  person leaves, and a shutdown ends them all.
- A mistyped or refused command costs no turn, and doesn't close the connection or stop the clock.
- A connection is closed after a line of over 256 bytes, or a minute in which it accepts none of
  what it's being sent.
- A line isn't read while a send to that connection is held up. So someone who is far behind may get
  its answer after news of things that happened a little later.
- A connection that falls 64 KB behind loses the unsent "Seated" lines that a later one has
  replaced, even those that answer its own commands. If any other message would still leave it that
  far behind, it's told nothing more, but keeps its seat until it has caught up or accepts nothing
  for a minute.
- A connection is also closed after 10 minutes of silence, or 2 hours while it has a seat, whether
  or not it's in the middle of a line. That time starts again with each byte that it sends, and when
  its dinner begins or ends, so no dinner outlasts it.
