// What players read. Each public text is one or more lines, without the last line's ending.
import ./menu { Dish, Utensil }

pub const welcome = "Welcome to Philosophers at Dinner."

pub fn whole_menu() -> Text {
  "The menu:\n" + Dish.all.map(dish => "  {card(dish)}").join("\n")
}

fn card(dish: Dish) -> Text {
  "{dish.name} needs {utensils(utensil => dish.needs(utensil))}, and earns {dish.worth}"
}

fn utensils(count_of: fn(Utensil) -> Int) -> Text {
  present = Utensil.all.filter(utensil => count_of(utensil) > 0)
  if present.is_empty() { return "nothing" }
  listed(present.map(utensil => count_of(utensil).with_noun(utensil.name, "{utensil.name}s")))
}

fn listed(items: [Text]) -> Text {
  if items.size < 2 { return items.join("") }
  "{items[..items.size - 1].join(", ")} and {items[items.size - 1]}"
}

expect card(:spaghetti) == "spaghetti needs 2 forks, and earns 4"
expect card(:paella) == "paella needs 1 fork, 1 spoon and 1 nutcracker, and earns 9"
