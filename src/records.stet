// What the keeper writes down. Chances and labels are never stored, so they can't go stale.
import ./mendel { Mode }

pub type Name = Text where is_name(it)

fn is_name(text: Str) -> Bool {
  1 <= text.size <= 40 and text.bytes.all(c => c is 'a'..='z' | '0'..='9' | '-' | '_')
}

pub data Trait { mode: Mode }
