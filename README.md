# Philosophers at Dinner

A card game for a plain TCP client. Five diners share 3 forks, 2 spoons and 2 nutcrackers. You
profit by making others wait, and pay if your request leaves diners stuck forever.

    stet build
    tmp/main --listen 127.0.0.1:9000

Connect to that address with any line-by-line client, such as netcat. To play at once, say
`join ann` and then `start`. Many tables can play at the same time. There are no accounts, and
nothing is saved.

## How to play
You have two secret dish cards and 20 patience tokens. The most tokens after 20 rounds wins. On your
turn you have to request, eat or give, and after 60 seconds the house moves for you. In a queue you
have to wait or fold instead, and get 20 seconds.

| Say | To |
|-|-|
| `join NAME` | Sit at the open table. Dinner begins when five are seated. |
| `join NAME TABLE` | Sit with friends, at a table whose name you've agreed on. |
| `join` again | Change your table or your name, until your dinner begins. You're then last in order, and not ready. |
| `start` | Say that you're ready. If everyone else seated is too, or you're alone, dinner begins, with the house's philosophers in the empty seats. |
| `start` again | Begin with just those who are ready. The others keep their seats, and go on waiting. |
| `request fork`, or just `fork` | Take a utensil, or join its queue if none is free. |
| `eat lobster` | Earn a card's tokens if you hold what it needs. You put everything down and draw a card. |
| `give fork Kant` | Hand one of your utensils to another diner. It uses your turn, and costs and earns nothing. |
| `wait` | Keep your place in a queue, and pay one token to every other diner who holds what you want. |
| `fold` | Leave a queue and put everything down, at no cost. |
| `fold lobster` | Fold, and swap that card for a new one. It earns nothing, and nobody sees either card. |
| `look`, `menu`, `help` | See the table and your cards, every dish, or the rules. |
| `quit` | Leave. The house takes over your seat. |

A table's name, like your own, is 1 to 16 of a-z and 0-9. There's no password and no list of tables.
Anyone who knows a table's name can join it. Their `start` can't begin your dinner unless you're
ready. But a table's name can be guessed, and strangers who fill its seats begin its dinner, whoever
is ready. So choose a name that's hard to guess. Once nobody is left waiting there, the name is free
for a new party.

If people come and go faster than you can read about it, you may miss "Seated" lines that are out of
date. You miss nothing else, and the last one that you read gives the party as it stands. A client
that accepts nothing of what it's sent for a minute is disconnected.

You can give to anyone else at your dinner, including the house's philosophers, who use what they're
given but never give. Nobody is asked first, and a diner who is queuing for something else goes on
queuing. A gift can't jump a queue: while anyone is queuing for a fork, you can only give a fork to
the diner at the front, who then leaves the queue.

If your request leaves a group that no order of meals could free, you pay for the jam:

    Ann asks for a fork.
    JAM! Ann and Kant can never eat.
    Ann is fined 5, leaves the queue and puts everything down.
    Kant is next in the queue, and gets a fork.

A jam is judged by meals alone. That someone could fold doesn't excuse it.

Secret cards don't count toward a jam: the server supposes that any diner outside a queue can finish
a meal. A fine has to be one that you could see coming, and a verdict mustn't give a card away.

## What's proved
The proofs are about the game's rules, and the messages that are prepared for each player. For every
rule below, the steps on either side are only tested:
- reading a line, and carrying out that command for the right player at the right table
- playing the move that the house chose, exactly once
- choosing which refusal to give, wording messages correctly, and sending each to the right
  connection

**Utensils and jams** (src/supply.stet, src/cutlery.stet, src/jam_verdict.stet, src/board.stet)
- Every utensil is on the table or in exactly one hand, and nobody waits for one on the table.
- Queues are served in order. You join at the back, and a released utensil goes to the diner at the
  front.
- A diner who is named in a jam couldn't be freed by anything that the diners outside the queues
  might request, give or eat. Anyone who isn't named can be freed by some order of meals. Both
  suppose that any diner outside a queue can finish a meal, whatever their cards.
- No jam is left standing. You're fined exactly when your own request makes one, and you're among
  those named. You leave the queue, and what you held is passed on just as after a meal.

**Moves** (src/game.stet, src/dinner.stet)
- You can only move for your own seat, on its turn, and each move uses up one turn. That the turn
  goes round all five seats, for 20 rounds, is only tested.
- Outside a queue, you may eat if you have the dish's card and utensils, request a utensil unless
  you hold every copy, or give one that you hold to another diner unless that would jump a queue. In
  a queue, you may wait, fold, or fold and give up one of your cards. Any other move is refused, and
  changes nothing, not even the clock.
- A move's report says just what became of the utensils, and lists everyone who was handed one.
- A card that's eaten or given up is replaced, and no other card in a hand changes.
- If you wait, you pay one token to each other diner who holds what you want. Only a wait, a meal or
  a fine changes anyone's tokens.
- A fold leaves nobody stuck, and keeps the rest of the queue in order. What you held is passed on
  just as after a meal.
- A gift moves one utensil from your hand to that of the diner you named. It changes nobody's tokens
  or cards, and leaves nobody stuck. If that diner was first in the queue for it, they leave the
  queue. Otherwise no queue changes.
- The winners are exactly the diners with the most tokens.

**Secret cards** (src/secrecy.stet)
- What a dinner tells you doesn't depend on the deck or on anyone else's cards, except through the
  moves that are made and the cards that you draw. Nor does it depend on which card someone else
  gives up. That covers all that it says at the start, for `look`, after a move and when someone
  leaves, and its reason for refusing a move. That the rest of the server gives nothing away, and
  that past meals don't foretell a draw, are only tested. When the house moves for you it goes by
  your cards, so its move may hint at them.
- Whether a gift is accepted, and why not, doesn't depend on anyone's cards.

**The house** (src/house.stet, src/dinner.stet)
- When a dinner's clock is checked, the house is asked to move if the turn's deadline has come.
  Before that, the check changes nothing. Setting the deadline, checking in time, and that the house
  then moves and tells the players of just that move, are only tested.
- A move that the house chooses is always allowed. It never chooses a gift, or to give up a card.
- In a queue, it chooses to fold if that seat has already waited there, and would pay more diners
  than are queuing for what it holds, not counting itself. Otherwise it chooses to wait.

**Tables** (src/hall.stet, src/separation.stet)
- You're only ever seated at the table that you asked for, with players who asked for the same one.
- When you join, start, look, move or leave, nobody outside your party or dinner gets a message, or
  has their seat, party or dinner changed. If you change tables, that's the party that you leave and
  the one that you join. The same goes for the house's moves and for calling off a dinner. That no
  message gives away another table's name, such as the one you moved to, is only tested.

**Waiting for dinner** (src/hall.stet, src/waiting.stet)
- You're never put into a dinner of fewer than five people unless you've said `start` since you last
  sat down. That dinner does begin when it should is only tested.
- While you wait, you have exactly one seat, at the table that you last joined. A `join` seats you
  there, not ready, unless you're at dinner or someone else there has that name. Then it only gets a
  reply.
- Nobody else's joining, moving, starting or leaving takes your seat, or has you thrown out for
  falling behind while you wait. That the opening of your dinner doesn't either, and that you miss
  only "Seated" lines that are out of date, are only tested. The time limits still apply.

The proofs don't rule out a bug that stops a command partway, with a panic. That would end one
connection, or call off one dinner if it was in the house's move.

## What's only tested
Also only tested are the menu's numbers, the deal, the lots for seats, how well the house plays, all
wording, commands, time and size limits, disconnections, and the rest of seating and of calling off
a dinner.
- Whole games are compared with a plain model that tries every order of meals (src/model.tests).
- Players keep score from just the lines that they read, which has to match every table, jam and
  winner that they're shown (src/scorecard.tests).
- Each step of whole dinners is repeated with the hidden cards dealt again, and a guest has to read
  exactly the same (src/talk.tests).
- Turns in a queue are played line by line, including a fold that races the clock (src/queue.tests).
- So are gifts, including ones that meet a queue, would make a jam or race the clock
  (src/gift.tests).
- Deals and seats are counted for fairness over a thousand or more seeds, and no two dinners may
  share a deal (src/game.tests, src/dinner.tests, src/hall.tests).
- People come, move, get ready and go at random among three tables. A plain model says who dines
  together, who is told anything, what each "Seated" line says and who may read a table's name
  (src/seating.tests).
- Silence is timed in the middle of a line, before, during and after a dinner (src/silence.tests).
- What a slow reader is sent amid a crowd is compared with what a prompt one reads
  (src/crowd.tests). On the built server, one waits through 25,000 visits and 25,000 moves to
  another table and back (test/crowd.stet).
- 600 players dine at once on the built server, half of them at named tables (test/run.stet).
