// Looking up whether another person or another measure has a name.
part of state

pub fn State.is_name_taken(self, name: Str, other_than: Str) -> Bool {
  // The rules call this too, so only this claim would notice a mistake in it.
  claim result == any id: Text {
    id != other_than and @names.row(id) is some(other) and key_of(other) == key_of(name)
  }

  wanted = key_of(name)
  everyone = @names.all().to_list()
  prove every (id, other) in everyone { @names.row(id) is some(it) and identical(it, other) }
  everyone.any(((id, other)) => id != other_than and key_of(other) == wanted)
}

fn State.is_measure_name_taken(self, name: Str, other_than: Int) -> Bool {
  // The rules call this too, so only this claim would notice a mistake in it.
  claim result == @has_namesake(other_than, name)

  wanted = key_of(name)
  listed = @measures.all().to_list()
  prove every (id, other) in listed { @measures.row(id) is some(it) and identical(it, other) }
  listed.any(((id, other)) => id != other_than and key_of(other.name) == wanted)
}
