// Short ways to write values in tests.
import addr { Addr }
import random { Rng }
import ./records { Kind, RecordSet, Ttl }

pub fn ip(text: Str) -> Addr {
  addr.parse(text) else panic("the test's address is malformed")
}

pub fn mapping(pairs: [(Str, Str)]) -> Map<Addr, Addr> {
  Map.of(pairs, ((from, to)) => (ip(from), ip(to)))
}

pub fn record_set(kind: Kind, ttl: Ttl, values: [Text]) -> RecordSet {
  RecordSet.read(kind, ttl, values)
}

pub fn pick(edit rng: Rng, choices: [Text]) -> Text { choices[rng.below(choices.size)] }
