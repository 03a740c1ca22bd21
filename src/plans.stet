// A move's plan: its stages, and what each record holds after each of them.
import addr { Addr }
import ./names { Name }
import ./records { RecordSet, Ttl, Value }

// How far a move has got.
pub table Stage | is_unfinished: Bool | awaits_switch: Bool {
  planned       | true                | true
  shortened     | true                | true
  switched      | true                | false
  restored      | false               | false
  canceled      | false               | false
}

pub table may_follow(earlier: Stage, later: Stage) -> Bool {
  :planned               | :shortened => true
  :shortened             | :switched  => true
  :switched              | :restored  => true
  :planned or :shortened | :canceled  => true
  _                      | _          => false
}

// No stage comes twice or is skipped, and there's no way back from a switch.
claim every earlier: Stage, later: Stage {
  if may_follow(earlier, later) {
    earlier.is_unfinished
      and if later == :canceled { earlier.awaits_switch } else { Int(later) == Int(earlier) + 1 }
  }
}

pub data Move { uploaded_at: Moment, short_ttl: Ttl, stage: Stage = :planned }

pub data AddressChange { from: Addr, to: Addr }

// A record that leads to a moved one through `target`. The move doesn't have to change it.
pub data Alias { target: Name }

// One record's part in a move. `revision` is the record's as the move last saw it, and `reached` is
// the last stage that was applied to it.
pub data Step {
  original: RecordSet,
  new_values: List<Value>,
  revision: Int,
  reached: Stage = :planned,
}

pub fn Step.set_after(self, stage: Stage, short_ttl: Ttl) -> RecordSet {
  // No stage lengthens a lifetime, and a finished move leaves it as it was.
  claim result.ttl <= @original.ttl
  claim if not stage.is_unfinished { result.ttl == @original.ttl }

  // The lifetime is short on both sides of the switch, and no value changes before it.
  claim if stage is :shortened | :switched { result.ttl <= short_ttl }
  claim result.values == if stage is :switched | :restored { @new_values } else { @original.values }

  ttl = min(@original.ttl, short_ttl)
  match stage {
    :planned | :canceled => @original
    :shortened => RecordSet { ttl, values: @original.values }
    :switched => RecordSet { ttl, values: @new_values }
    :restored => RecordSet { ttl: @original.ttl, values: @new_values }
  }
}
