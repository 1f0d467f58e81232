# Notes

## Open questions
- **Should an eaten card go under the deck, as it used to?** We assume not. Anyone who watched the
  meals then knew every card that was drawn from the 15th meal on, which was nearly half of all
  draws, and the spec calls the cards secret. So it's now shuffled back in.
- **Do the secret cards count toward a jam?** We assume not. A jam is worked out from the hands and
  the queues, supposing that any diner who isn't in a queue can finish a meal. So a player can see
  a fine coming, and a verdict gives no card away. The cost is that diners whose cards already doom
  them aren't named until the last of them has joined a queue. In 1,000 games among the house's
  philosophers, about half of the fines fell on someone other than the diner whose move had doomed
  a group by its cards. Counting the cards would fine that diner, who couldn't have known.
- **May the house use a late player's cards to move for them?** We assume so, since it plays well
  for them that way. But its move can give a card away without their say: if it opens with a spoon
  at a full table of cutlery, they certainly hold sorbet or coconut. The alternative is a move that
  ignores their cards, which could cost them a meal.
- **Should friends be able to keep a table to themselves?** We assume not. One party gathers at a
  time, and anyone in it may say `start`. So a stranger can begin each dinner before the friends
  have all arrived, or sit silent and cost the table a minute a round. The alternatives are named
  tables, or a `start` that only the first to join may say.
- **May a diner in a queue do anything else?** We assume not: their turns are spent waiting.
- **What happens after a jam?** We assume that dinner goes on. The fined diner leaves the queue and
  puts everything down.

## Rules that must always hold
1. Every utensil is on the table or in exactly one hand.
2. Queues are served in order, and nobody waits for a utensil that is lying on the table.
3. Nobody is named in a jam if some order of finishing meals could free them.
4. Nobody is left stuck: a jam is caught at the request that completes it, and only the diner who
   made that request is fined.
5. Tokens only enter play by a meal and leave by a fine. What I pay for waiting, the holders get.
6. Nobody sees my cards until I eat them.
7. Nobody moves out of turn, or eats a dish without its card and its utensils.

## Other rules
- Everyone who is stuck is named, including a diner with empty hands who is queuing behind the jam.
- A diner can go into debt, so waiting and jamming always cost something. A tie is a shared win.
- A diner may request a utensil that their cards don't need, unless they already hold every copy.
- The deck has three cards of each dish, and an eaten card is shuffled back in after its
  replacement is drawn. Seats are drawn by lot.
- A name is 1 to 16 of a-z and 0-9, and unique at its table. Names and commands ignore case.
- The house sees only the cards of the seat that it's moving for, and takes a second over each move.
- A player who leaves or is disconnected can't get their seat back. A dinner ends when its last
  person leaves, and a shutdown ends them all.
- A mistyped or refused command costs no turn, and doesn't close the connection or stop the clock.
- A connection is closed after a line of over 256 bytes, a minute's pause in the middle of a line,
  or a minute in which it accepts none of what it's being sent. One that falls 64 KB behind is told
  nothing more, but keeps its seat until it has caught up or that minute has passed.
- A connection is also closed after 10 minutes of silence, or 2 hours while it has a seat. That time
  starts again when a dinner begins or ends, so no dinner outlasts it.
