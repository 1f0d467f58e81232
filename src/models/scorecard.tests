// Players follow whole dinners on the real main, each keeping score from nothing but the lines that
// they read. Anything left untold, or told wrongly, would show in the next table that they see.
import random
import server/scenarios
import /src/helpers { receive, send, with_server }

const kinds: List<Str> = ["fork", "spoon", "nutcracker"]

type Scorecard {
  player: Text,
  tokens: Map<Text, Int> = Map(),
  pieces: List<(Text, Text)> = [],  // a holder and a utensil
  line: List<(Text, Text)> = [],    // a diner and what they wait for, in order of arrival
  offer: List<Text> = [],           // the player's moves, on their turn
  seats: List<Text> = [],
  turns: Int = 0,
  queues_shown: Int = 0,  // in the latest table
  is_over: Bool = false,
}

fn number(word: Str) -> Int { word.to_int() else panic("a number was expected") }

fn Scorecard.tokens_of(edit self, name: Str) -> edit Int { @tokens.get_or_insert(name, 20) }

fn Scorecard.queue(self, kind: Str) -> List<Text> {
  @line.filter(entry => entry.1 == kind).map(entry => entry.0)
}

fn Scorecard.to_move(self) -> Text { @seats[@turns % 5] }

// Whether no chain of holders leads from this diner to one who isn't waiting.
fn Scorecard.is_stuck(self, name: Str, links_left: Int = 5) -> Bool {
  (_, kind) = @line.first_where(entry => entry.0 == name) else return false
  holders = @pieces.filter(piece => piece.1 == kind)
  links_left == 0 or holders.all(piece => @is_stuck(piece.0, links_left - 1))
}

// The prompt has no gifts, so on an ordinary turn the player works out which they could make.
fn Scorecard.gifts(self) -> List<Text> {
  if @offer.is_empty() or @line.any(entry => entry.0 == @player) { return [] }
  @pieces.filter(piece => piece.0 == @player).flat_map(((_, kind)) => {
    others = @seats.filter(name => name != @player and name == (@queue(kind).first() else name))
    others.map(name => "give {kind} {name}")
  })
}

fn Scorecard.put_down(edit self, name: Str, earned: Int) {
  @tokens_of(name) += earned
  @pieces.retain(piece => piece.0 != name)
  @line.retain(entry => entry.0 != name)
}

fn Scorecard.read(edit self, text: Str) {
  for line in text.lines() {
    if line.strip_prefix("Your turn: ") is some(moves) {
      @offer = moves.split('|').map(move => "{move}")
    }

    bare = line.replace(",", "").replace(".", "").replace(":", "").replace("!", "")
    words = bare.words().filter(word => word is not "and" | "then" | "each")
    @record(words)
    @check(words)
  }
}

fn Scorecard.record(edit self, words: [Str]) {
  if words is [name, "takes" | "queues" | "asks" | "eats" | "gives" | "waits" | "folds", ..] {
    expect name == @to_move()
    @turns += 1
  }

  match words {
    [name, "takes", "a", kind] => @pieces.push((name, kind))
    [name, "asks", "for", "a", kind] => @line.push((name, kind))
    [name, "queues", "for", "a", kind, "in", "place", place] => {
      @line.push((name, kind))
      expect @queue(kind).size == number(place)
    }
    [name, "eats", _, "earns", worth, ..] => @put_down(name, number(worth))
    [name, "gives", "a", kind, "to", recipient] => {
      at = @pieces.find((name, kind)) else panic("the giver didn't hold one")
      @pieces[at].0 = recipient
      @line.retain(entry => entry != (recipient, kind))
    }
    [name, "folds", ..] => @put_down(name, 0)
    [name, "is", "fined", fine, ..] => @put_down(name, -number(fine))
    [name, "is", "next", "in", "the", "queue", "gets", "a", kind] => {
      expect @queue(kind)[0] == name
      @line.retain(entry => entry.0 != name)
      @pieces.push((name, kind))
    }
    [name, "waits", "for", "a", kind, "pays", "1", "to", ..] => for holder in words[8..] {
      expect @line.has((name, kind)) and @pieces.has((holder, kind))
      @tokens_of(name) -= 1
      @tokens_of(holder) += 1
    }
    else => {}
  }
}

fn Scorecard.check(edit self, words: [Str]) {
  match words {
    ["Sorry", ..] => panic("a move that was offered was refused")
    [name, "(you)", tokens, _, "holds", ..] => {
      expect name == @player
      @check_row(name, number(tokens), words[5..])
    }
    [name, tokens, _, "holds", ..] => @check_row(name, number(tokens), words[4..])
    ["Queue", "for", "a", kind, ..] => {
      expect words[4..].join(" ") == @queue(kind).join(" ")
      @queues_shown += 1
    }
    ["---", "Round", round, ..] => {
      expect number(round) == 1 + @turns / 5
      @queues_shown = 0
    }
    ["Your", "card", ..] => expect @queues_shown == kinds.count(kind => not @queue(kind).is_empty())
    ["Your", "turn", ..] => expect @player == @to_move()
    ["It's", owner, "turn"] => expect owner == "{@to_move()}'s"
    ["JAM", ..] => for name in @seats { expect words.has(name) == @is_stuck(name) }
    ["Dinner", "is", "over", ..] => {
      winners = words[3..].filter(word => word is not "wins" | "share" | "the" | "win")
      for name, tokens in @tokens {
        expect winners.has(name) == @tokens.all((_, others) => others <= tokens)
      }
    }
    ["Tokens", ..] => {
      expect words.size == 11 and @turns == 100
      for score in words[1..].chunks(2) { expect @tokens_of(score[0]) == number(score[1]) }
      @is_over = true
    }
    else => {}
  }
}

// `hand` is like "2 forks 1 spoon", or "nothing".
fn Scorecard.check_row(edit self, name: Str, tokens: Int, hand: [Str]) {
  @seats.push_unique(name)
  expect @tokens_of(name) == tokens
  for kind in kinds {
    shown = if hand.find_where(word => word.starts_with(kind)) is some(at) {
      number(hand[at - 1])
    } else {
      0
    }

    expect @pieces.count(piece => piece == (name, kind)) == shown
  }
}

// Returns all that the first player read.
fn follow_dinner(names: [Text], seed: Int, has_gifts: Bool) -> Text {
  var rng = random.new(seed), cards = names.map(player => Scorecard { player }), transcript = ""
  for edit card in cards { card.read(send(card.player, "join {card.player}\n")) }
  if names.size < 5 {
    for edit card in cards { card.read(send(card.player, "start\n")) }
  }

  while not cards.all(card => card.is_over) {
    for edit card in cards {
      if has_gifts { card.offer.append(card.gifts()) }
      move = rng.choice(replace(edit card.offer, []))
      text = if move is some(line) { send(card.player, "{line}\n") } else { receive(card.player) }
      card.read(text)
      if card.player == names[0] { transcript.add(text) }
    }
  }

  // Everyone is free to dine again.
  for name in names {
    expect send(name, "look\n").starts_with("Sorry, you have no seat.")
  }

  transcript
}

test "what players are told adds up to the tables and the winners that they're shown"
    with scenarios {
  with_server(() => {
    // Gifts crowd out the other moves, so it's the dinners without them that test jams well.
    has_gifts = each(false, true)
    var transcript = ""
    for seed, size in [5, 5, 4, 3, 2, 1] {
      transcript.add(follow_dinner(List.filled_by(size, at => "P{seed}x{at}"), seed, has_gifts))
    }

    for kind in kinds {
      expect transcript.contains("gets a {kind}")
      expect transcript.contains("gives a {kind}") == has_gifts
    }

    for words in ["JAM!", " eats ", "pays 1 each", " folds, ", "changes a card", "Queue for a"] {
      expect transcript.contains(words)
    }
  })
}
