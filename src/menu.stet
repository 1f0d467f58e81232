// The utensils that a table is laid with, and the dishes that need them.

pub table Utensil | copies: Size {
  fork            | 3
  spoon           | 2
  nutcracker      | 2
}

// `worth` is the number of patience tokens that eating the dish earns.
pub table Dish | forks: Size | spoons: Size | nutcrackers: Size | worth: Size {
  spaghetti    | 2           | 0            | 0                 | 4
  trifle       | 1           | 1            | 0                 | 4
  sorbet       | 0           | 2            | 0                 | 5
  lobster      | 1           | 0            | 1                 | 5
  coconut      | 0           | 1            | 1                 | 5
  fondue       | 2           | 1            | 0                 | 8
  crab         | 2           | 0            | 1                 | 9
  paella       | 1           | 1            | 1                 | 9
}

pub fn Dish.needs(self, utensil: Utensil) -> Size {
  match utensil {
    :fork => @forks
    :spoon => @spoons
    :nutcracker => @nutcrackers
  }
}

// No card asks for more than the table has.
claim every dish: Dish {
  every utensil: Utensil { dish.needs(utensil) <= utensil.copies }
}
