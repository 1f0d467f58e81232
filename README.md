# Philosophers at Dinner

A card game for a plain TCP client. Five diners share 3 forks, 2 spoons and 2 nutcrackers. You
profit by making others wait, and pay if your request leaves diners stuck forever.

    stet build
    tmp/main --listen 127.0.0.1:9000

Connect to that address with any line-by-line client, such as netcat. To play at once, say
`join ann` and then `start`. Many tables can play at the same time. There are no accounts, and
nothing is saved.

## How to play
You have two secret dish cards and 20 patience tokens. The most tokens after 20 rounds wins. On your
turn you have to request, eat or give, and after 60 seconds the house moves for you. In a queue you
have to wait or fold instead, and get 20 seconds.

| Say | To |
|-|-|
| `join NAME` | Sit at the open table. Dinner begins when five are seated. |
| `join NAME TABLE` | Sit with friends, at a table whose name you've agreed on. |
| `start` | Begin now, with the house's philosophers in the empty seats. |
| `request fork`, or just `fork` | Take a utensil, or join its queue if none is free. |
| `eat lobster` | Earn a card's tokens if you hold what it needs. You put everything down and draw a card. |
| `give fork Kant` | Hand one of your utensils to another diner. It uses your turn, and costs and earns nothing. |
| `wait` | Keep your place in a queue, and pay one token to every other diner who holds what you want. |
| `fold` | Leave a queue and put everything down, at no cost. |
| `fold lobster` | Fold, and swap that card for a new one. It earns nothing, and nobody sees either card. |
| `look`, `menu`, `help` | See the table and your cards, every dish, or the rules. |
| `quit` | Leave. The house takes over your seat. |

A table's name, like your own, is 1 to 16 of a-z and 0-9. There's no password and no list of tables.
Anyone who knows a table's name can join it, so choose one that's hard to guess. Once your dinner
begins, the name is free for a new party.

You can give to anyone else at your dinner, including the house's philosophers, who use what they're
given but never give. Nobody is asked first, and a diner who is queuing for something else goes on
queuing. A gift can't jump a queue: while anyone is queuing for a fork, you can only give a fork to
the diner at the front, who then leaves the queue.

If your request leaves a group that no order of meals could free, you pay for the jam:

    Ann asks for a fork.
    JAM! Ann and Kant can never eat.
    Ann is fined 5, leaves the queue and puts everything down.
    Kant is next in the queue, and gets a fork.

A jam is judged by meals alone. That someone could fold doesn't excuse it.

Secret cards don't count toward a jam: the server supposes that any diner outside a queue can finish
a meal. A fine has to be one that you could see coming, and a verdict mustn't give a card away.

## What's proved
- Every utensil is on the table or in exactly one hand. A request joins the back of its queue, a
  released utensil goes to the front, the rest keep their order, and nobody waits for one that's on
  the table (src/supply.stet, src/cutlery.stet).
- If nobody folded, a diner who is named in a jam would stay in a queue, whatever the diners outside
  the queues requested, gave or ate. Anyone who isn't named can be freed by some order of meals.
  Both suppose that any diner outside a queue could finish a meal, whatever their cards
  (src/jam_verdict.stet).
- No jam is left standing. A request is fined exactly when it makes one, and the fine falls only on
  the diner who made it, who is one of those named. They leave the queue, and what they held is
  passed on just as after a meal (src/board.stet).
- Only the seat that has the turn can move. Outside a queue, its move is accepted exactly when it
  eats with the dish's card and utensils, asks for a utensil of which it doesn't hold every copy, or
  gives one that it holds to another diner without jumping a queue. In a queue, exactly when it
  waits or folds, and has any card that it names (src/game.stet). A guest can only move for their
  own seat, and a refused move changes nothing, not even the clock (src/dinner.stet). Matching a
  connection to its guest and its dinner, passing on the move that was typed, and which refusal is
  given are only tested.
- An accepted move does to the cutlery just what its report says, and the report lists every
  handover. A card that's eaten or given up is replaced, and no other card in a hand changes
  (src/game.stet). Putting a report into words, and delivering it, are only tested.
- Each move uses up one turn, and nobody is passed over. A diner who waits pays one token to each
  other holder of what they want. Tokens change in no other way, but for a meal's worth and a jam's
  fine (src/game.stet).
- A fold changes nobody's tokens, leaves nobody stuck and keeps the others in order. What the diner
  held is passed on just as after a meal (src/board.stet, src/game.stet).
- A gift moves one utensil from the giver's hand to the recipient's, changes nobody's tokens or
  cards, and leaves nobody stuck. It changes no queue, except that a recipient at the front of that
  utensil's queue leaves it (src/cutlery.stet, src/board.stet, src/game.stet). A name leads to a
  seat with that name, if the dinner has one (src/dinner.stet). Whether a gift is accepted, and why
  not, doesn't depend on anyone's cards (src/secrecy.stet). The house never chooses to give
  (src/house.stet). Reading the utensil and the name from the line, and passing them on, are only
  tested.
- The leaders are exactly the diners whom nobody has more tokens than (src/game.stet). Announcing
  them as the winners is only tested.
- What a dinner tells a guest doesn't depend on the deck or on anyone else's cards, apart from the
  moves that are made and the card that the guest draws. Nor does it depend on which card someone
  else gives up. That covers the whole text of the opening, `look`, a move and a departure, and the
  reason for a refusal (src/secrecy.stet). The house does choose a move by the cards of the seat
  that it plays. That the hall gives nothing away as it words a refusal and delivers messages, and
  that past meals don't foretell a draw, are only tested.
- When a dinner's clock is checked, the house makes one move if the turn's deadline has come, and
  none before. Guests are told of that move and nothing else, and a move that the house chooses on
  its turn is never refused (src/dinner.stet, src/house.stet). That it always finds one and makes
  the one that it chose, setting the deadline, and checking the clock in time are only tested.
- In a queue, the house chooses to fold exactly when that seat has waited since it joined, and would
  pay more diners than there are others queuing for what it holds. Otherwise it chooses to wait. It
  never chooses to give up a card (src/house.stet, src/game.stet).
- A guest is only seated at the table that they asked for, and the guests at one dinner all asked
  for the same one. When a guest joins, starts, looks, moves or leaves, nobody outside that party or
  dinner is sent anything, or has their seat, party or dinner changed. The same goes for the house's
  moves and for calling off a dinner (src/hall.stet, src/separation.stet). Reading the table's name
  from the line, that a join or a start takes effect at all, and that no message gives away another
  table's name are only tested.

A proof is about calls that return. If a bug made one panic, that would end one connection, or call
off one dinner if it was in the house's move.

## What's only tested
Also only tested are the menu's numbers, the deal, the lots for seats, how well the house plays, all
wording, commands, time and size limits, disconnections, and the rest of seating and of calling off
a dinner.
- Whole games are compared with a plain model that tries every order of meals (src/model.tests).
- Players keep score from just the lines that they read, which has to match every table, jam and
  winner that they're shown (src/scorecard.tests).
- Each step of whole dinners is repeated with the hidden cards dealt again, and a guest has to read
  exactly the same (src/talk.tests).
- Turns in a queue are played line by line, including a fold that races the clock (src/queue.tests).
- So are gifts, including ones that meet a queue, would make a jam or race the clock
  (src/gift.tests).
- Deals and seats are counted for fairness over a thousand or more seeds, and no two dinners may
  share a deal (src/game.tests, src/dinner.tests, src/hall.tests).
- People come and go at random among three tables, and a plain model says who dines together, who is
  told anything and who may read a table's name (src/seating.tests).
- 600 players dine at once on the built server, half of them at named tables (test/run.stet).
