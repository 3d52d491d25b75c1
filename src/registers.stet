// Collects the names in a file, and knows which of them stand for the same recipe or instrument.
import ./fields { Name, Problem, parse_name }

// Gives each different thing a position, in the order in which they're first seen. `names` has
// their main names, and `by_key` has those and any others.
pub type Register {
  pub readonly names: List<Name> = [],
  pub readonly by_key: Map<Text, Size> = Map(),
  // Most rows repeat a spelling exactly, and this saves working out its key again.
  by_spelling: Map<Text, Size> = Map(),
}
  // No name has two positions, so a main name is never another's other name.
  claim every at, name in @names { @by_key.get(name.key) == at }
  claim every _, at in @by_key { at < @names.size }
  claim every typed, at in @by_spelling { leads_to(typed, at, @by_key) }

// Whether this is one of the ways to type a name that has this position.
spec fn leads_to(typed: Str, at: Int, by_key: Map<Text, Size>) -> Bool {
  parse_name(typed) returns parsed and by_key.get(parsed.key) == at
}

pub spec fn Register.has_only_main_names(self) -> Bool {
  every key, at in @by_key { @names[at].key == key }
}

// Whether the name has this position, and all the others have the ones that they had before.
spec fn Register.has_gained(self, name: Name, position: Int, before: Register) -> Bool {
  @by_key.get(name.key) == position
    and (every key, at in before.by_key { @by_key.get(key) == at })
    and every key, _ in @by_key { key == name.key or before.by_key.has(key) }
}

pub fn Register.new() -> Register { Register {} }

// Returns the name's position, which is a new one only if its key is new.
fn Register.add(edit self, name: Name) -> Size {
  claim result < @names.size and @has_gained(name, result, old self)
  claim (result == old @names.size) == not (old @by_key).has(name.key)
  claim @names == if result == old @names.size { old @names + [name] } else { old @names }
  claim if (old self).has_only_main_names() { @has_only_main_names() }

  position = @by_key.get_or_insert(name.key, @names.size)
  if position == @names.size { @names.push(name) }
  position
}

// Makes `other` a name for the thing whose main name is `main`, and adds that if it's new.
pub fn Register.add_other_name(edit self, other: Name, main: Name) {
  // It's refused just if either name already stands for something with another main name.
  claim fails == any key, at in old @by_key {
    (key == other.key or key == main.key) and (old @names)[at].key != main.key
  }

  claim if succeeds {
    @by_key.get(other.key) is some(at) and @names[at].key == main.key
  }

  // No name ever changes its meaning or its spelling, and no third name gets a meaning.
  claim every key, at in old @by_key { @by_key.get(key) == at }
  claim @names == if (old @by_key).has(main.key) { old @names } else { old @names + [main] }
  claim every key, _ in @by_key {
    key == other.key or key == main.key or (old @by_key).has(key)
  }

  position = @add(main)
  if @names[position].key != main.key { fail Problem.two_meanings(main.text) }
  if @by_key.get_or_insert(other.key, position) != position {
    fail Problem.two_meanings(other.text)
  }
}

// Like `add`, for a name as it was typed, which is refused if `parse_name` refuses it.
pub fn Register.parse_and_add(edit self, typed: Str) -> Size {
  claim succeeds == (parse_name(typed) succeeds)
  claim if succeeds {
    result < @names.size and @has_gained(parse_name(typed), result, old self)
  }

  claim if succeeds {
    (result == old @names.size) == not (old @by_key).has(parse_name(typed).key)
  }

  claim if succeeds and result == old @names.size {
    @names == old @names + [parse_name(typed)]
  } else {
    @names == old @names
  }

  claim if (old self).has_only_main_names() { @has_only_main_names() }

  if @by_spelling.get(typed) is some(known) { return known }
  position = @add(parse_name(typed))
  @by_spelling[typed] = position
  position
}
