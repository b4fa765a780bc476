import sim

fn env_of(pairs: [(Name, Value)]) -> Variables { Map.of_pairs(pairs) }

test "a hash matches its own variables in any order, and no others" {
  saved = hash(env_of([("A", "1"), ("B", "2")]))
  expect matches(env_of([("B", "2"), ("A", "1")]), saved)

  others: List<List<(Name, Value)>> = [
    [],
    [("A", "1")],
    [("A", "2"), ("B", "1")],
    [("a", "1"), ("B", "2")],
    [("A", "1"), ("B", "2 ")],
    [("A", "1"), ("B", "2"), ("C", "")],
    [("A", "1B=2")],
    [("A", "1\nB=2")],
    [("A1", ""), ("B2", "")],
  ]
  for pairs in others { expect not matches(env_of(pairs), saved) }
}

test "a hash only matches equal variables" (earlier: Variables, today: Variables) {
  sim.fast_hashes()
  expect matches(earlier, hash(earlier))
  expect matches(today, hash(earlier)) == (today == earlier)
}

test "all of a long value counts" {
  long = "x".repeat(100_000)
  saved = hash(env_of([("A", "{long}1")]))
  expect matches(env_of([("A", "{long}1")]), saved)
  expect not matches(env_of([("A", "{long}2")]), saved)
}

test "a hash is slow and salted, so it doesn't show which teams share a value" {
  env = env_of([("DB_URL", "hunter2")])
  expect hash(env) is some(saved) and saved.starts_with("$argon2id$") and hash(env) != saved
  expect hash(Map()) is none
}

test "a damaged hash matches nothing, even if it asks for endless work" {
  env = env_of([("A", "1")])
  saved = hash(env) else panic("there's a variable")
  damaged = each(
    "",
    saved.first_bytes(saved.size - 8),
    saved.replace(each("m=", "t="), each("m=99999", "t=99999")),
  )
  expect not matches(env, damaged) and not matches(Map(), damaged)
}
