// A team's own environment variables. Their values are often secrets.
import codec
import sha256 { Sha256 }

// If this is changed, no earlier hash matches, and so a resume runs those teams again.
const hash_rounds = 100_000

pub type Name = Text
  where is_name(it), "must be ASCII letters, digits or _, and can't begin with a digit"

pub type Value = Text where not it.has(0), "can't hold a zero character"

pub type Variables = Map<Name, Value>

fn is_name(name: Str) -> Bool {
  not name.is_empty()
    and not name[0].is_digit()
    and name.bytes.all(byte => byte is 'a'..='z' | 'A'..='Z' | '0'..='9' | '_')
}

// What's saved in place of the variables, so that a resume can tell whether they've changed. Every
// team can read it, so it's salted and slow to guess from, like a password's hash.
pub fn hash(env: Variables) -> Text? {
  if env.is_empty() { none } else { hash_with_salt(env, Random.bytes(16)) }
}

// Whether `saved` is what `hash` made of these variables. One that can't be read matches none.
pub fn matches(env: Variables, saved: Text?) -> Bool {
  claim if env.is_empty() or saved is none { result == (env.is_empty() and saved is none) }

  stored = saved else return env.is_empty()
  salt = codec.from_hex(stored.cut(':').0) else return false
  not env.is_empty() and hash_with_salt(env, salt) == stored
}

fn hash_with_salt(env: Variables, salt: [u8]) -> Text {
  "{codec.hex(salt)}:{codec.hex(pbkdf2(digest(env), salt, hash_rounds))}"
}

// No name has a `=` and no value a zero, so no two sets of variables run together.
fn digest(env: Variables) -> [u8; 32] {
  sha256.sha256(env.map((name, value) => "{name}={value}\0").sorted().join(""))
}

// The first 32 bytes of PBKDF2 with HMAC-SHA-256, from RFC 8018.
fn pbkdf2(password: [u8], salt: [u8], rounds: Int) -> [u8; 32] {
  (inner, outer) = Sha256.new().keyed(32, password)
  var block = outer.digest_with(inner.digest_with(concat([salt, u32(1).be_bytes()])))
  var sum = block
  for _ in 1..rounds {
    block = outer.digest_with(inner.digest_with(block))
    for index in 0..32 { sum[index] ^= block[index] }
  }

  sum
}
