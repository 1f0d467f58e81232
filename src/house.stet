// Chooses moves for a seat that no person is playing. It gets the same view as a player would.
import ./board { jam_after }
import ./cutlery { Cutlery }
import ./game { Move, View }
import ./jam { nobody }
import ./menu { Dish, Utensil }
import ./seat { Seat, all_seats }

pub const names: List<Text> = ["Hypatia", "Plato", "Laozi", "Kant", "Arendt"]

// Outside a queue, it eats if it can. Otherwise it avoids a fine, works toward its nearest dish,
// and would rather not queue, in that order.
pub fn choose(view: View) -> Move {
  // On its turn, the house's move is never refused.
  claim if view.to_move == view.seat { view.refusal(result) is none }

  claim result is not :give(_, _)

  // In a queue, it folds exactly when it has waited and is losing by it. It never changes a card.
  claim every utensil: Utensil {
    if view.board.cutlery.supply(utensil).queue.has(view.seat) {
      if view.board.has_waited[view.seat]
          and loses_by_waiting(view.board.cutlery, view.seat, utensil) {
        result is :fold(none)
      } else {
        result is :wait
      }
    }
  }

  cutlery = view.board.cutlery
  if cutlery.awaited(view.seat) is some(utensil) {
    return if should_fold(view, utensil) { :fold(none) } else { :wait }
  }

  meals = view.cards.filter(dish => view.refusal(:eat(dish)) is none)
  if meals.max_by(dish => dish.worth) is some(dish) { return :eat(dish) }

  allowed = Utensil.all.filter(utensil => view.refusal(:request(utensil)) is none)
  best = allowed.min_by(utensil => {
    supply = cutlery.supply(utensil)
    would_jam = jam_after(copy cutlery, view.seat, utensil) != nobody
    distance =
      min(missing_after(view, view.cards[0], utensil), missing_after(view, view.cards[1], utensil))
    (would_jam, distance, supply.spare == 0, supply.queue.size)
  })

  :request(best else panic("a diner who holds everything can eat"))
}

spec fn loses_by_waiting(cutlery: Cutlery, seat: Seat, awaited: Utensil) -> Bool {
  payees = all_seats.count(other => other != seat and cutlery.supply(awaited).held[other] > 0)
  payers = all_seats.count(other => other != seat and would_pay(cutlery, other, seat))
  payees > payers
}

spec fn would_pay(cutlery: Cutlery, diner: Seat, holder: Seat) -> Bool {
  any utensil: Utensil {
    cutlery.supply(utensil).queue.has(diner) and cutlery.supply(utensil).held[holder] > 0
  }
}

// Once it has waited, it only stays if it stands to collect as much as it pays.
fn should_fold(view: View, awaited: Utensil) -> Bool {
  cutlery = view.board.cutlery
  seat = view.seat
  payees = all_seats.count(other => other != seat and cutlery.supply(awaited).held[other] > 0)
  payers = all_seats.count(other => {
    other != seat and cutlery.awaited(other) is some(kind) and cutlery.supply(kind).held[seat] > 0
  })

  view.board.has_waited[seat] and payees > payers
}

// How many utensils the dish would still lack once this one had arrived.
fn missing_after(view: View, dish: Dish, requested: Utensil) -> Int {
  cutlery = view.board.cutlery
  is_useful = cutlery.missing(view.seat, dish, requested) > 0
  Utensil.all.sum(utensil => cutlery.missing(view.seat, dish, utensil)) - Int(is_useful)
}
