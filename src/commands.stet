// Reads what the player types.
import ./pose { Limb }

pub type Command =
  | grip(Limb, hold: Text)
  | preview(Limb)
  | hint
  | undo
  | restart
  | look
  | diary
  | help
  | quit

table plain_command(word: Str) -> Command? {
  "hint" or "h" => :hint
  "undo" or "u" => :undo
  "restart"     => :restart
  "look"        => :look
  "diary"       => :diary
  "help" or "?" => :help
  "quit" or "q" => :quit
  else          => none
}

pub fn limb_coded(word: Str) -> Limb? { Limb.all.first_where(limb => limb.code == word) }

pub fn parse(line: Str) -> Command? {
  lower = line.lower_ascii()
  match lower.words().list() {
    [] => :look
    [word] => if limb_coded(word) is some(limb) { :preview(limb) } else { plain_command(word) }
    [limb, hold] => :grip(try limb_coded(limb), hold)
    else => none
  }
}

expect parse("  LH \t c3 ") == :grip(:left_hand, "c3")
expect parse("rf") == :preview(:right_foot)
expect parse(each("u", "Undo")) == :undo
expect parse(each("", " ", "look")) == :look
expect parse(each("tail c3", "lh c3 c4", "undo 2", "jump")) is none
