// What's in a port, as its label and its description in the settings say it.
import ./names { is_name }

pub type Occupant = device(name: Text) | cable(name: Text, far_switch: Text, far_port: Text)

// Such as "till-1", or "F1 to bar Gi0/8".
pub fn Occupant.label(self) -> Text {
  match self {
    :device(name) => name
    :cable(name, switch, port) => "{name} to {switch} {port}"
  }
}

// Such as "till-1", or "cable F1 to bar Gi0/8".
pub fn Occupant.description(self) -> Text {
  match self {
    :device(_) => @label()
    :cable(_, _, _) => "cable {@label()}"
  }
}

fn from_words(words: [Str]) -> Occupant? {
  match words {
    [name] => :device(name)
    [name, "to", switch, port] => :cable(name, switch, port)
    else => none
  }
}

pub fn Occupant.from_label(text: Str) -> Occupant? { from_words(text.split(' ').list()) }

pub fn Occupant.from_description(text: Str) -> Occupant? {
  words = text.words().list()
  match words {
    [name] if is_name(name) => from_words(words)
    ["cable", name, _, _, _] if is_name(name) => from_words(words[1..])
    else => none
  }
}
