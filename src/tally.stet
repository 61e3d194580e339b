// A day's shearing: who is on each stand.
import error
import unicode
import server/store

// These sizes are far beyond any real shed's, and bound what one day can store.
pub type Stand = Int where 1 <= it <= 100

pub type Name = Text where is_name(it), "must be 1 to 100 printable characters"

fn is_name(text: Str) -> Bool {
  text.char_count() <= 100
    and not unicode.trim(text).is_empty()
    and not text.chars.any(char => char.is_unsafe_to_print())
}

pub data Shearer { name: Name }

pub type Day { pub readonly shearers: Map<Stand, Shearer> = Map() }
pub Day is store.Row

pub fn Day.new() -> Day { Day {} }

pub table Refusal | message: error.Sentence {
  stand_taken     | "That stand already has a shearer."
  name_taken      | "That shearer is already on another stand."
}

// Whether a shearer of this name is on any stand but the given one.
fn Day.is_elsewhere(self, name: Name, stand: Stand) -> Bool {
  key = unicode.name_key(name)
  @shearers.any((other, shearer) => other != stand and unicode.name_key(shearer.name) == key)
}

pub fn Day.add_shearer(edit self, stand: Stand, name: Name) {
  if @shearers.has(stand) { fail Refusal.stand_taken }
  if @is_elsewhere(name, stand) { fail Refusal.name_taken }
  @shearers[stand] = Shearer { name }
}
