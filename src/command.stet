// The lines that a player can send.

pub type Command = play(code: Text) | help | quit

// Returns none if the line isn't a command. Case and extra spaces don't matter.
pub fn parse(line: [u8]) -> Command? {
  text = (try line.utf8()).lower_ascii()
  match text.words().list() {
    ["play"] => :play("")
    ["play", code] => :play(code)
    ["help"] => :help
    ["quit"] => :quit
    else => none
  }
}

expect parse("play") == :play("")
expect parse("  PLAY  Desk7 ") == :play("desk7")
expect parse("play two words") is none
expect parse([0xff]) is none
