// A team's own environment variables. Their values are often secrets.
import passwords
import sha256 { sha256 }

pub type Name = Text
  where is_name(it), "must be ASCII letters, digits or _, and can't begin with a digit"

pub type Value = Text where not it.has(0), "can't hold a zero character"

pub type Variables = Map<Name, Value>

fn is_name(name: Str) -> Bool {
  not name.is_empty()
    and not name[0].is_digit()
    and name.bytes.all(byte => byte is 'a'..='z' | 'A'..='Z' | '0'..='9' | '_')
}

// What's saved in place of the variables, so that a resume can tell whether they've changed. Every
// team can read it, so it's salted and slow to guess from, like a password's hash.
pub fn hash(env: Variables) -> Text? {
  if env.is_empty() { return none }
  passwords.hash(digest(env)) catch _ { panic("a digest is short enough for a password") }
}

// Whether `saved` is what `hash` made of these variables. One that can't be read matches none.
pub fn matches(env: Variables, saved: Text?) -> Bool {
  claim if env.is_empty() or saved is none { result == (env.is_empty() and saved is none) }

  stored = saved else return env.is_empty()
  not env.is_empty()
    and passwords.verify(stored, digest(env), passwords.Limits {}) is :matched | :matched_weak
}

// No name has a `=` and no value a zero, so no two sets of variables run together.
fn digest(env: Variables) -> [u8; 32] {
  sha256(env.map((name, value) => "{name}={value}\0").sorted().join(""))
}
