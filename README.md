# Philosophers at Dinner

A card game for a plain TCP client. Five diners share 3 forks, 2 spoons and 2 nutcrackers. You
profit by making others wait, and pay if your request leaves diners stuck forever.

    stet build
    tmp/main --listen 127.0.0.1:9000

Connect to that address with any line-by-line client, such as netcat. To play at once, say
`join ann` and then `start`. Many tables can play at the same time. There are no accounts, and
nothing is saved.

## How to play
You have two secret dish cards and 20 patience tokens. The most tokens after 20 rounds wins. On your
turn you have to request or eat, and after 60 seconds the house moves for you.

| Say | To |
|-|-|
| `join NAME` | Sit down. Dinner begins when five are seated. |
| `start` | Begin now, with the house's philosophers in the empty seats. |
| `request fork`, or just `fork` | Take a utensil, or join its queue if none is free. |
| `eat lobster` | Earn a card's tokens if you hold what it needs. You put everything down and draw a card. |
| `look`, `menu`, `help` | See the table and your cards, every dish, or the rules. |
| `quit` | Leave. The house takes over your seat. |

In a queue, you spend each turn paying one token to every other diner who holds what you want. If
your request leaves a group that no order of meals could free, you pay for the jam:

    Ann asks for a fork.
    JAM! Ann and Kant can never eat.
    Ann is fined 5, leaves the queue and puts everything down.
    Kant is next in the queue, and gets a fork.

## What's proved
- Every utensil is on the table or in exactly one hand. A request joins the back of its queue, a
  released utensil goes to the front, and nobody waits for one that's on the table
  (src/supply.stet, src/cutlery.stet).
- A diner who is named in a jam would stay in a queue, whatever the diners outside the queues
  requested or ate. Anyone who isn't named can be freed by some order of meals. Both suppose that
  any diner outside a queue could finish a meal, whatever their cards (src/jam_verdict.stet).
- No jam is left standing. A request is fined exactly when it makes one, and the fine falls only on
  the diner who made it, who is one of those named (src/board.stet).
- A wait gives each other holder one token, all from the waiting diner, and a meal earns just its
  worth (src/board.stet). That each turn in a queue is charged once, to the right diner, is only
  tested.
- A seat's move is accepted exactly when it has the turn, and either has the dish's card and
  utensils, or asks for a utensil of which it doesn't hold every copy. A refused move changes
  nothing (src/game.stet). Matching connections to seats, and passing an accepted move on to the
  rules above, are only tested.
- A seat's view of the game doesn't depend on the deck or on anyone else's cards (src/game.stet).
  That no message gives a card away is only tested.

## What's only tested
Also only tested are the deal, the winners, the house's moves, all wording, commands, seating, the
turn clock and disconnections. Whole games are compared with a plain model that tries every order of
meals (src/model.tests), and 300 players dine at once on the built server (test/run.stet).

That the house's move is allowed is checked each time it moves. If it weren't, that one dinner would
be called off.
