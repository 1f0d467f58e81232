// The lines that a player can send.

pub type Command = menu | quit

pub fn parse(line: [u8]) -> Command? {
  text = (try line.utf8()).lower_ascii()
  match text.words().list() {
    ["menu"] => :menu
    ["quit"] => :quit
    else => none
  }
}

expect parse("  MENU ") == :menu
expect parse("menu please") is none
expect parse([0xff]) is none
