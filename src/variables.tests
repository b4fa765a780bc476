fn env_of(pairs: [(Name, Value)]) -> Variables { Map.of_pairs(pairs) }

test "a hash matches its own variables in any order, and no others" {
  saved = hash(env_of([("A", "1"), ("B", "2")]))
  expect matches(env_of([("B", "2"), ("A", "1")]), saved)

  others: List<List<(Name, Value)>> = [
    [],
    [("A", "1")],
    [("A", "2"), ("B", "1")],
    [("a", "1"), ("B", "2")],
    [("A", "1"), ("B", "2 ")],
    [("A", "1"), ("B", "2"), ("C", "")],
    [("A", "1B=2")],
    [("A", "1\nB=2")],
    [("A1", ""), ("B2", "")],
  ]
  for pairs in others { expect not matches(env_of(pairs), saved) }
}

// This leaves out the slow rounds, which only see the digest.
test "only equal variables have the same digest" (earlier: Variables, today: Variables) {
  expect digest(Map.of_pairs(earlier.map((name, value) => (name, value)).reversed()))
    == digest(earlier)
  expect (digest(today) == digest(earlier)) == (today == earlier)
}

test "all of a long value counts" {
  long = "x".repeat(100_000)
  saved = hash(env_of([("A", "{long}1")]))
  expect matches(env_of([("A", "{long}1")]), saved)
  expect not matches(env_of([("A", "{long}2")]), saved)
}

test "a hash is salted, so it doesn't show which teams share a value" {
  env = env_of([("DB_URL", "hunter2")])
  expect hash(env) != hash(env)
  expect hash(Map()) is none
}

// The first answer is from RFC 7914, and the second from Python's hashlib.
test "a hash is PBKDF2 with 100,000 rounds" {
  expect codec.hex(pbkdf2("Password", "NaCl", 80_000))
    == "4ddcd8f60b98be21830cee5ef22701f9641a4418d04c0414aeff08876b34ab56"
  expect hash_with_salt(env_of([("B", "2"), ("A", "1")]), "NaCl")
    == "4e61436c:88461dfd085f4e93edd03403f3f35192c6579522efeff53744b134c72fbb0775"
}

test "a damaged hash matches nothing" {
  env = env_of([("A", "1")])
  saved = hash(env) else panic("there's a variable")
  damaged =
    each("", ":", saved.first_bytes(each(32, 33, saved.size - 1)), "{each("x", "00")}{saved}")
  expect not matches(env, damaged) and not matches(Map(), damaged)
}
