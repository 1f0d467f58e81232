// Chooses moves for a seat that no person is playing. It gets the same view as a player would.
import ./board { jam_after }
import ./game { Move, View }
import ./jam { nobody }
import ./menu { Dish, Utensil }
import ./seat { all_seats }

pub const names: List<Text> = ["Hypatia", "Plato", "Laozi", "Kant", "Arendt"]

// Outside a queue, it eats if it can. Otherwise it avoids a fine, works toward its nearest dish,
// and would rather not queue, in that order.
pub fn choose(view: View) -> Move {
  // On its turn, the house's move is never refused.
  claim if view.to_move == view.seat { view.refusal(result) is none }

  cutlery = view.board.cutlery
  if cutlery.awaited(view.seat) is some(utensil) {
    return if should_fold(view, utensil) { :fold(none) } else { :wait }
  }

  meals = view.cards.filter(dish => view.refusal(:eat(dish)) is none)
  if meals.max_by(dish => dish.worth) is some(dish) { return :eat(dish) }

  allowed = Utensil.all.filter(utensil => view.refusal(:request(utensil)) is none)
  best = allowed.min_by(utensil => {
    supply = cutlery.supply(utensil)
    would_jam = jam_after(copy cutlery, view.seat, utensil) != nobody
    distance =
      min(missing_after(view, view.cards[0], utensil), missing_after(view, view.cards[1], utensil))
    (would_jam, distance, supply.spare == 0, supply.queue.size)
  })

  :request(best else panic("a diner who holds everything can eat"))
}

// Once it has waited, it only stays if it stands to collect as much as it pays.
fn should_fold(view: View, awaited: Utensil) -> Bool {
  cutlery = view.board.cutlery
  others = all_seats.filter(other => other != view.seat)
  payees = others.count(other => cutlery.supply(awaited).held[other] > 0)
  payers = others.count(other => {
    cutlery.awaited(other) is some(utensil) and cutlery.supply(utensil).held[view.seat] > 0
  })

  view.board.has_waited[view.seat] and payees > payers
}

// How many utensils the dish would still lack once this one had arrived.
fn missing_after(view: View, dish: Dish, requested: Utensil) -> Int {
  cutlery = view.board.cutlery
  is_useful = cutlery.missing(view.seat, dish, requested) > 0
  Utensil.all.sum(utensil => cutlery.missing(view.seat, dish, utensil)) - Int(is_useful)
}
