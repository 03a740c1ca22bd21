// What a record used to say, which outside servers may still remember.
import addr { Addr }
import ./records { Ttl }

// The name servers go on serving an old version until they load the serial `replaced_in`.
// `withdrawn_at` is when an administrator confirmed that they had. Earlier releases didn't store
// `is_replaced_by_move`, so their versions all count as the customer's.
pub data OldVersion {
  addresses: List<Addr>,
  ttl: Ttl,
  replaced_in: Int,
  withdrawn_at: Moment? = none,
  is_replaced_by_move: Bool = false,
}

pub fn OldVersion.is_forgotten(self, now: Moment) -> Bool {
  @withdrawn_at is not none and @earliest_forgotten(now) <= now
}

// If it's still being served, this supposes that it's withdrawn now.
pub fn OldVersion.earliest_forgotten(self, now: Moment) -> Moment {
  (@withdrawn_at else now) + Duration.from_seconds(@ttl)
}

// How much of a customer's allowance it takes to replace a record. One with no address takes one.
pub fn counted_addresses(addresses: [Addr]) -> Size { max(addresses.size, 1) }
