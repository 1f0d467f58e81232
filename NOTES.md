# Notes

## Rules that must always hold
1. Every utensil is on the table or in exactly one hand.
2. Queues are served in order, and nobody queues for a utensil that is lying on the table.
3. Nobody is named in a jam if some order of finishing meals could free them, and nobody is left
   stuck. A jam is caught at the request that completes it, and only the diner who made that request
   is fined.
4. Tokens only enter play by a meal and leave by a fine. I pay for waiting only when I, or the house
   for me, choose to wait, and the holders get all of it.
5. Nobody else sees my cards until I eat them, or learns which I gave up or drew. Whether a gift is
   accepted tells nothing about anyone's cards.
6. Nobody moves out of turn, or eats a dish without its card and its utensils.
7. I'm never trapped in a queue: on each of my turns there I may fold. That changes nobody's tokens,
   and keeps the others in order.
8. A gift moves one utensil, from my hand to that of the diner whom I named. It changes nobody's
   tokens or cards.
9. I have one seat at most, at the table of my last accepted `join`. I only ever dine with people
   who asked for that table too, and with the house.
10. Nothing that someone says or does at another table starts my dinner, changes my party, or
    changes what I read, short of their joining my table.
11. Nobody learns my table's name from the server unless they gave that name themselves, and a party
    that I leave doesn't learn where I went.
12. I'm never put into a dinner of fewer than five people unless I've said `start` since I last sat
    down.
13. While I wait for dinner and keep reading, nothing that another player says costs me my seat. But
    a client that accepts nothing for a minute is disconnected, even if it's only reading very
    slowly.

## Other rules
These are the ones that neither SPEC.md nor README.md gives.

### The game
- The deck has three cards of each dish, and a card that's eaten or given up is shuffled back in
  after its replacement is drawn, which may be another of the same dish.
- A diner can go into debt, so waiting and jamming always cost something. A tie is a shared win.
- A jam names everyone who is stuck, including a diner with empty hands who is queuing behind it.
  Diners whose cards already doom them aren't named until the last of them has joined a queue.
- A diner in a queue who is handed their utensil before their turn has an ordinary one.
- A move gets the first refusal that applies: it's ill-formed, the player isn't at a dinner, it's
  out of turn, it's the wrong kind for being in or out of a queue, it's a gift to nobody else at the
  dinner, a card or utensils rule it out, or it's a gift that would jump a queue. So `request knife`
  from a queue is told how to request, and not to wait or fold.
- A gift that would jump a queue gets "Sorry, someone else is next in the queue for a fork." One to
  the diner at the front is told in the same one line as any gift.

### The house
- It fills the empty seats with Hypatia, Plato, Laozi, Kant and Arendt, in that order, passing over
  any name that a player there has. A seat that it takes over is still given to by its player's
  name.
- It sees only the cards of the seat that it's moving for.
- When it decides whether to fold, any wait since that seat last joined a queue counts, whether the
  player or the house chose it.

### Tables
- Names and commands ignore case, and a table's name is shown in lower case. A diner's name need
  only be unique in their own party, and may be a number or a utensil's.
- No name leads to the open table, not even `open`.
- A named table's "Seated" lines give its name, and so does the invitation to dine again when its
  dinner ends or is called off. "Sorry, you have no seat" gives it to someone whose last seat on
  this connection was there.
- All tables share the server's capacity, so a crowd at others can slow a reply, or leave no room
  for a friend to connect.
- A player who leaves or is disconnected can't get their seat back. A dinner ends when its last
  person leaves, and a shutdown ends them all.

### Connections
- A mistyped or refused command costs no turn, and doesn't close the connection or stop the clock.
  A blank line is ignored, and so is one that's unfinished when its sender hangs up.
- A connection is closed after a line of over 256 bytes.
- A connection is also closed after 10 minutes of silence, or 2 hours while it has a seat, whether
  or not it's in the middle of a line. That time starts again with each byte that it sends, and when
  its dinner begins or ends, so no dinner outlasts it.
- A line isn't read while a send to that connection is held up. So someone who is far behind may get
  its answer after news of things that happened a little later.
- A connection that falls 64 KB behind loses the unsent "Seated" lines that a later one has
  replaced, even those that answer its own commands. If any other message would still leave it that
  far behind, it's told nothing more, but keeps its seat until it has caught up or accepts nothing
  for a minute.
- The server exits with code 2 for a missing or bad option, and with 1 if it can't listen. It says
  why on standard error.
