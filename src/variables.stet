// A team's own environment variables. Their values are often secrets.

pub type Name = Text
  where is_name(it), "must be ASCII letters, digits or _, and can't begin with a digit"

pub type Value = Text where not it.has(0), "can't hold a zero character"

pub type Variables = Map<Name, Value>

fn is_name(name: Str) -> Bool {
  not name.is_empty()
    and not name[0].is_digit()
    and name.bytes.all(byte => byte is 'a'..='z' | 'A'..='Z' | '0'..='9' | '_')
}
