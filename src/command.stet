// The lines that a player can send.
import ./game { SpokenMove }
import ./menu { Dish, Utensil }
import ./venue { Venue }

pub const max_name_size = 16

pub type Command =
  | join(name: Text, venue: Venue)
  | start
  | play(SpokenMove)
  | look
  | menu
  | help
  | quit

// Why a line isn't a command. It holds none of the line, so the reply can't quote it.
pub type Mistake = bad_join | bad_request | bad_eat | bad_give | bad_fold | unknown_command

pub fn parse(line: [u8]) -> Command fails Mistake {
  text = line.utf8_lossy().lower_ascii()
  match text.words().list() {
    ["join", name] if is_name(name) => :join(capitalized(name), :open)
    ["join", name, table_name] if is_name(name) and is_name(table_name) => {
      :join(capitalized(name), :named(table_name))
    }
    ["join", ..] => fail Mistake.bad_join
    ["request", word] if Utensil.from_name(word) is some(utensil) => :play(:request(utensil))
    ["request", ..] => fail Mistake.bad_request
    ["eat", word] if Dish.from_name(word) is some(dish) => :play(:eat(dish))
    ["eat", ..] => fail Mistake.bad_eat
    ["give", word, name] if Utensil.from_name(word) is some(utensil) and is_name(name) => {
      :play(:give(utensil, capitalized(name)))
    }
    ["give", ..] => fail Mistake.bad_give
    [word] if Utensil.from_name(word) is some(utensil) => :play(:request(utensil))
    ["wait"] => :play(:wait)
    ["fold"] => :play(:fold(none))
    ["fold", word] if Dish.from_name(word) is some(dish) => :play(:fold(dish))
    ["fold", ..] => fail Mistake.bad_fold
    ["start"] => :start
    ["look"] => :look
    ["menu"] => :menu
    ["help"] => :help
    ["quit"] => :quit
    else => fail Mistake.unknown_command
  }
}

// Other players' terminals print the name, so it mustn't hold a control character.
fn is_name(word: Str) -> Bool {
  1 <= word.size <= max_name_size and word.bytes.all(byte => byte is 'a'..='z' | '0'..='9')
}

fn capitalized(name: Str) -> Text { "{name[..1].upper_ascii()}{name[1..]}" }

expect parse("  MENU ") == :menu
expect parse("join aNN2") == :join("Ann2", :open)
expect parse("join ann\tOak2 ") == :join("Ann", :named("oak2"))
expect parse("request\tspoon") == :play(:request(:spoon))
expect parse("spoon") == :play(:request(:spoon))
expect parse("eat crab") == :play(:eat(:crab))
expect parse("Give FORK kANT") == :play(:give(:fork, "Kant"))
expect parse("give fork spoon") == :play(:give(:fork, "Spoon"))
expect parse("give fork {"a".repeat(17)}") fails _
expect parse("Wait") == :play(:wait)
expect parse("fold") == :play(:fold(none))
expect parse("FOLD Crab") == :play(:fold(:crab))
expect parse([0xff]) fails _
expect parse("join {"a".repeat(16)}") is :join(_, _)
expect parse("join {"a".repeat(17)}") fails _

expect parse(
  each("join", "join a b c", "join a\u{1b}c", "join é", "request knife", "eat", "menu please")
) fails _

expect parse(each("join a! oak", "join ann o\u{1b}k", "join ann é")) fails _

test "no line makes the parser panic" (rest: List<u8>) {
  _ = parse(concat([
    each("", "join ", "join ann ", "eat ", "fold ", "give ", "give fork ").bytes,
    rest,
  ])) catch _ {
    return
  }
}
