// Which of a model's environments a command works on, and in what order.
import ./model { Environment, Model, Wanted }
import ./quoting { quoted }

pub type Choice {
  names: List<Text>?,  // With none, it's the model's first environment.
  is_list: Bool,       // The names were joined by commas, so an empty one means a stray comma.
}

pub fn Choice.one(name: Str?) -> Choice {
  Choice { names: if name is some(given) { [given] } else { none }, is_list: false }
}

pub fn Choice.pair(first: Str, second: Str) -> Choice {
  Choice { names: [first, second], is_list: false }
}

pub fn Choice.list(joined: Str?) -> Choice {
  Choice { names: joined.map(text => text.split(',').map(name => "{name}")), is_list: true }
}

// What the model's reader has to keep, for `find_in` to find.
pub fn Choice.wanted(self) -> Wanted {
  if @names is some(names) { :named(names) } else { :first }
}

// Returns the chosen environments in order, or fails at the first name that's wrong.
pub fn Choice.find_in(self, model: Model) -> List<read Environment> {
  var found = List<read Environment>()
  for name in @names else [model.environment_names[0]] {
    if @is_list and name.is_empty() { fail WrongName.stray_comma }
    found.push(model.environment(name) else fail WrongName.unknown(name))
  }

  found
}

pub type WrongName = stray_comma | unknown(Text)

pub fn WrongName.message(self, model: Model) -> Text {
  match self {
    :stray_comma => "--environment has an empty name: join the names with single commas"
    :unknown(name) => "there's no environment named {quoted(name)}; "
      + "the model has {model.environment_names.join(", ")}"
  }
}
