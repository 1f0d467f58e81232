# Philosophers at Dinner

This is a server for a card game, which you play by typing lines into a plain TCP client. Five
diners share 3 forks, 2 spoons and 2 nutcrackers. You profit by making others wait, and you pay if
your request leaves diners stuck forever.

You can play with friends, with strangers or alone, since the server plays any empty seat as "the
house". Many tables can play at the same time. There are no accounts, and nothing is saved.

## A first game
Build the server and start it, from this folder:

    stet build
    tmp/main --listen 127.0.0.1:9000

It prints `listening on 127.0.0.1:9000`, and runs until you press Ctrl-C. In another terminal,
connect with any line-by-line client, such as netcat:

    nc 127.0.0.1 9000

Type `join ann` and then `start`. Once you read `Your turn`, type `fork`.

    Welcome to Philosophers at Dinner. Say 'join NAME' to sit down, or 'help'.
    join ann
    Seated: Ann. Wait for 4 more, or say 'start' to let the house fill in.
    start
    Dinner is served.

    --- Round 1 of 20 ---
      Ann (you)  20 tokens  holds nothing
      Laozi      20 tokens  holds nothing
      Kant       20 tokens  holds nothing
      Plato      20 tokens  holds nothing
      Hypatia    20 tokens  holds nothing
    On the table: 3 forks, 2 spoons and 2 nutcrackers
    Your card: spaghetti needs 2 forks, and earns 4
    Your card: coconut needs 1 spoon and 1 nutcracker, and earns 5
    Your turn: request fork | request spoon | request nutcracker
    fork
    Ann takes a fork.

The order of the five diners and the two `Your card` lines vary with the deal. If you aren't first,
you read a line such as `It's Kant's turn.` in place of `Your turn`. Those ahead of you then move, a
second apart, and you're shown the table again when your turn comes. If they have taken all the
forks, the last line says that you queue for one.

## How to play
You have two secret dish cards and 20 patience tokens. Whoever has the most tokens after 20 rounds
wins. On your turn you have to request, eat or give, and after 60 seconds the house moves for you.
In a queue you have to wait or fold instead, and you get 20 seconds.

| Say | What it does |
|-|-|
| `request fork`, or just `fork` | You take a utensil, or join its queue if none is free. |
| `eat lobster` | You earn a card's tokens if you hold what it needs. You then put everything down and draw a card. |
| `give fork Kant` | You hand one of your utensils to another diner. It uses your turn, and costs and earns nothing. |
| `wait` | You keep your place in a queue, and pay one token to every other diner who holds what you want. |
| `fold` | You leave a queue and put everything down, at no cost. |
| `fold lobster` | You fold, and swap that card for a new one. It earns nothing, and nobody sees either card. |
| `look`, `menu`, `help` | These show the table and your cards, every dish, and the rules. |
| `quit` | You leave, and the house takes over your seat. |

### Gifts
You can give to anyone else at your dinner, including the house's philosophers, who use what they're
given but never give. Nobody is asked first, and a diner who is queuing for something else goes on
queuing. A gift can't jump a queue: while anyone is queuing for a fork, you can only give a fork to
the diner at the front, who then leaves the queue.

### Jams
If your request leaves a group that no order of meals could free, that's a jam. You pay for it, and
dinner goes on:

    Ann asks for a fork.
    JAM! Ann and Kant can never eat.
    Ann is fined 5, leaves the queue and puts everything down.
    Kant is next in the queue, and gets a fork.

A jam is judged by meals alone, so it isn't excused because someone could fold. Secret cards don't
count toward it either: the server supposes that any diner outside a queue can finish a meal. That
way you can see a fine coming, and a verdict never gives a card away.

### Playing with other people
The people who are waiting for dinner at one table are a party.

| Say | What it does |
|-|-|
| `join NAME` | You sit at the open table. Dinner begins when five are seated. |
| `join NAME TABLE` | You sit with friends, at a table whose name you've agreed on. |
| `join` again | You change your table or your name, until your dinner begins. You're then last in order, and not ready. |
| `start` | You say that you're ready. If everyone else seated is too, or you're alone, dinner begins, with the house's philosophers in the empty seats. |
| `start` again | Dinner begins with just those who are ready. The others keep their seats, and go on waiting. |

A table's name, like your own, is 1 to 16 of a-z and 0-9. There's no password and no list of tables,
and anyone who knows a table's name can join it. Their `start` can't begin your dinner unless you're
ready. But strangers who guess the name and fill the seats begin its dinner, whoever is ready, so
choose a name that's hard to guess. Once nobody is left waiting there, the name is free for a new
party.

If people come and go faster than you can read about it, you may miss "Seated" lines that are out of
date. You miss nothing else, and the last one that you read gives the party as it stands. A client
that accepts nothing of what it's sent for a minute is disconnected, even if it's only reading very
slowly.

## What's proved
The compiler proves these for every possible game. The proofs are about the game's rules and the
messages that are prepared for each player, and the next section says where they stop.

**Utensils and jams** (src/supply.stet, src/cutlery.stet, src/jam_verdict.stet, src/board.stet)
- Every utensil is on the table or in exactly one hand, and nobody queues for one on the table.
- Queues are served in order. You join at the back, and a released utensil goes to the diner at the
  front.
- A diner who is named in a jam couldn't be freed by anything that the diners outside the queues
  might request, give or eat. Anyone who isn't named can be freed by some order of meals. Both
  suppose that any diner outside a queue can finish a meal, whatever their cards.
- No jam is left standing. You're fined exactly when your own request makes one, and you're among
  those named. You leave the queue, and what you held is passed on just as after a meal.

**Moves** (src/game.stet, src/dinner.stet)
- You can only move for your own seat, on its turn, and each move uses up one turn.
- Outside a queue, you may eat if you have the dish's card and utensils, request a utensil unless
  you hold every copy, or give one that you hold to another diner unless that would jump a queue. In
  a queue, you may wait, fold, or fold and give up one of your cards. Any other move is refused, and
  changes nothing, not even the clock.
- A move's report says just what became of the utensils, and lists everyone who was handed one.
- A card that's eaten or given up is replaced, and no other card in a hand changes.
- If you wait, you pay one token to each other diner who holds what you want. Only a wait, a meal or
  a fine changes anyone's tokens.
- A fold leaves nobody stuck, and keeps the rest of the queue in order. What you held is passed on
  just as after a meal.
- A gift moves one utensil from your hand to that of the diner you named. It changes nobody's tokens
  or cards, and leaves nobody stuck. If that diner was first in the queue for it, they leave the
  queue. Otherwise no queue changes.
- The winners are exactly the diners with the most tokens.

**Secret cards** (src/secrecy.stet)
- What a dinner tells you doesn't depend on the deck or on anyone else's cards, except through the
  moves that are made and the cards that you draw. Nor does it depend on which card someone else
  gives up. That covers all that it says at the start, for `look`, after a move and when someone
  leaves, and its reason for refusing a move. When the house moves for you it goes by your cards, so
  its move may hint at them.
- Whether a gift is accepted, and why not, doesn't depend on anyone's cards.

**The house** (src/house.stet, src/dinner.stet)
- When a dinner's clock is checked, the house is asked to move if the turn's deadline has come.
  Before that, the check changes nothing.
- A move that the house chooses is always allowed. It never chooses a gift, or to give up a card.
- In a queue, it chooses to fold if that seat has already waited there, and would pay more diners
  than are queuing for what it holds, not counting itself. Otherwise it chooses to wait.

**Tables** (src/hall.stet, src/separation.stet)
- You're only ever seated at the table that you asked for, with players who asked for the same one.
- When you join, start, look, make a move or leave, nobody outside your party or dinner gets a
  message, or has their seat, party or dinner changed. If you change tables, that's the party that
  you leave and the one that you join. The same goes for the house's moves and for calling off a
  dinner.

**Parties** (src/hall.stet, src/gathering.stet)
- You're never put into a dinner of fewer than five people unless you've said `start` since you last
  sat down.
- While you wait for dinner, you have exactly one seat, at the table that you last joined. A `join`
  seats you there, not ready, unless you're at dinner or someone else there has that name. Then it
  only gets a reply.
- When someone else joins, changes tables, starts or leaves, that never takes your seat, or has you
  thrown out for falling behind while you wait for dinner. The time limits still apply.

## What's only tested
`stet test --scripts` runs the tests. None of the following is proved.

- **Commands and messages.** Every rule above relies on the server to read a line, and to carry out
  that command for the right player at the right table. The server then has to choose which refusal
  to give, word each message correctly, and send it to the right connection.
- **The game.** The menu has the right numbers, and the deal and the lots for seats are fair. The
  turn goes round all five seats, for 20 rounds.
- **Secrets.** The rest of the server gives no card away, and past meals don't foretell a draw. No
  message gives away another table's name, such as the one that you changed to.
- **The house.** Each deadline is set correctly, and checked in time. The move that the house chose
  is then played exactly once, and the players are told of just that move. The house plays sensibly.
- **Parties.** Dinner begins when it should, and its opening doesn't have you thrown out for falling
  behind. Amid a crowd, you miss only "Seated" lines that are out of date. The rest of seating
  works as this page says.
- **Limits and faults.** The limits on time and size hold, and a player who is disconnected gives up
  their seat. The proofs don't rule out a bug that stops a command partway, with a panic. That would
  end one connection. If it was in the house's move, it would call off one dinner, whose players
  could then sit down again.

Most of the tests play examples line by line, including moves that race the clock. Others compare
random games and random seating with plain models, have players keep score from just the lines that
they read, or repeat each step of a dinner with the hidden cards dealt again. Deals and seats are
counted over a thousand or more seeds. On the built server, 600 players dine at once, and a slow
reader waits through 25,000 visits and 25,000 changes to another table and back.

## Changing the program
AGENTS.md says where the code and its tests are. NOTES.md has the rules that must always hold, and
the finer ones that this page leaves out.
