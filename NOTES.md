# Notes

## Open questions
- **Do the secret cards count toward a jam?** We assume not. A jam is worked out from the hands and
  the queues, supposing that any diner who isn't in a queue can finish a meal. So a player can see
  a fine coming, and a verdict gives no card away. The cost is that diners whose cards already doom
  them aren't named until the last of them has joined a queue.
- **May a diner in a queue do anything else?** We assume not: their turns are spent waiting.
- **What happens after a jam?** We assume that dinner goes on. The fined diner leaves the queue and
  puts everything down.

## Rules that must always hold
1. Every utensil is on the table or in exactly one hand.
2. Queues are served in order, and nobody waits for a utensil that is lying on the table.
3. Nobody is named in a jam if some order of finishing meals could free them.
4. Nobody is left stuck: a jam is caught at the request that completes it, and only the diner who
   made that request is fined.
5. No patience token appears or vanishes. What a waiting diner pays, the holders get.
6. Nobody sees my cards until I eat them.
7. Nobody moves out of turn, or eats a dish without its card and its utensils.
