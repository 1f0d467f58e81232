// Proves that nothing a dinner tells a guest depends on the deck or on anyone else's cards. Each
// function does the same thing at two dinners that differ only in those, and compares what the
// guest is told. The server never calls them.
part of dinner

// The dinners differ at most in the deck, and in cards that aren't the reader's.
spec fn look_alike(one: Dinner, other: Dinner, reader: GuestId) -> Bool {
  identical(one.diners, other.diners)
    and one.diners.size == seat_count
    and one.deadline == other.deadline
    and same_in_public(one.game, other.game)
    and holds_alike(one, other, reader)
}

spec fn holds_alike(one: Dinner, other: Dinner, reader: GuestId) -> Bool {
  every seat in 0..seat_count {
    one.diners.get(seat)?.guest != reader or same_cards(one.game, other.game, seat)
  }
}

spec fn read_alike(one: [Message], other: [Message], reader: GuestId) -> Bool {
  one.size == other.size and every at in 0..one.size {
    one[at].to == other[at].to and (one[at].to != reader or one[at].text == other[at].text)
  }
}

spec fn uses_a_card<Recipient>(move: MoveWith<Recipient>) -> Bool {
  move is :eat(_) | :fold(some(_))
}

// The moves differ at most in which card is given up.
spec fn sound_alike(one: SpokenMove, other: SpokenMove) -> Bool {
  one == other or (one is :fold(some(_)) and other is :fold(some(_)))
}

pub fn opening_keeps_secrets(one: Dinner, other: Dinner, reader: GuestId) -> ProofOnly<Bool> {
  proved require look_alike(one, other, reader)

  claim result

  told = one.opening()
  other_told = other.opening()
  proof_only(read_alike(told, other_told, reader))
}

pub proof fn look_keeps_secrets(one: Dinner, other: Dinner, reader: GuestId) {
  require look_alike(one, other, reader) and one.diners.any(diner => diner.guest == reader)

  claim one.look(reader) == other.look(reader)
}

pub fn leaving_keeps_secrets(
  edit one: Dinner,
  edit other: Dinner,
  reader: GuestId,
  leaver: GuestId,
  now: MonotonicTime,
) -> ProofOnly<Bool> {
  proved require look_alike(one, other, reader)

  claim result

  told = one.leave(leaver, now)
  other_told = other.leave(leaver, now)
  proof_only(read_alike(told, other_told, reader) and look_alike(one, other, reader))
}

// Only the mover hears a refusal, and it changes nothing. Someone else's use of a card is left out,
// since whether that's accepted has to depend on their cards.
pub fn refusal_keeps_secrets(
  edit one: Dinner,
  edit other: Dinner,
  reader: GuestId,
  mover: GuestId,
  move: SpokenMove,
  now: MonotonicTime,
) -> ProofOnly<Bool> fails nothing {
  proved require look_alike(one, other, reader) and (mover == reader or not uses_a_card(move))

  claim result

  refusal = refusal_of(edit one, mover, move, now)
  other_refusal = refusal_of(edit other, mover, move, now)
  proof_only(refusal == other_refusal)
}

// Whether a gift is accepted, and why not, doesn't depend on anyone's cards, even the giver's.
pub fn gift_keeps_secrets(
  edit one: Dinner,
  edit other: Dinner,
  giver: GuestId,
  utensil: Utensil,
  name: Str,
  now: MonotonicTime,
) -> ProofOnly<Bool> fails nothing {
  proved require identical(one.diners, other.diners) and same_in_public(one.game, other.game)

  claim result

  refusal = refusal_of(edit one, giver, :give(utensil, name), now)
  other_refusal = refusal_of(edit other, giver, :give(utensil, name), now)
  proof_only(refusal == other_refusal)
}

fn refusal_of(
  edit dinner: Dinner,
  mover: GuestId,
  move: SpokenMove,
  now: MonotonicTime,
) -> Refusal? {
  _ = dinner.play(mover, move, now) catch refusal { return refusal }
  none
}

// An accepted move leaves the dinners alike, whichever card it gives up, unless the reader has used
// a card and now holds different ones.
pub fn move_keeps_secrets(
  edit one: Dinner,
  edit other: Dinner,
  reader: GuestId,
  mover: GuestId,
  move: SpokenMove,
  other_move: SpokenMove,
  now: MonotonicTime,
) -> ProofOnly<Bool> fails nothing {
  proved require look_alike(one, other, reader) and sound_alike(move, other_move)

  claim result

  spec is_own_draw = mover == reader and uses_a_card(move)
  told = one.play(mover, move, now) catch _ { return proof_only(true) }
  other_told = other.play(mover, other_move, now) catch _ { return proof_only(true) }

  // These steps keep the search short.
  prove same_in_public(one.game, other.game)
  prove is_own_draw or holds_alike(one, other, reader)
  prove if holds_alike(one, other, reader) { look_alike(one, other, reader) }
  prove told.size == other_told.size
  proof_only(
    (is_own_draw and not holds_alike(one, other, reader))
      or (read_alike(told, other_told, reader) and look_alike(one, other, reader))
  )
}

// The house chooses by the cards of the seat that it plays, as a person would. So this is about
// telling of a move once it has been chosen.
pub fn house_keeps_secrets(
  edit one: Dinner,
  edit other: Dinner,
  reader: GuestId,
  seat: Seat,
  move: Move,
  now: MonotonicTime,
) -> ProofOnly<Bool> {
  proved require look_alike(one, other, reader)

  claim result

  spec is_own_draw = one.diners[seat].guest == reader and uses_a_card(move)
  told = one.play_for_house(seat, move, now)
  other_told = other.play_for_house(seat, move, now)

  // These steps keep the search short.
  prove same_in_public(one.game, other.game)
  prove is_own_draw or holds_alike(one, other, reader)
  prove if holds_alike(one, other, reader) { look_alike(one, other, reader) }
  prove told.size == other_told.size
  proof_only(
    (is_own_draw and not holds_alike(one, other, reader))
      or (read_alike(told, other_told, reader) and look_alike(one, other, reader))
  )
}
