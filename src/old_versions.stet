// What a record used to say, which outside servers may still remember.
import addr { Addr }
import ./records { Ttl }

// The name servers go on serving an old version until they load the serial `replaced_in`.
// `withdrawn_at` is when an administrator confirmed that they had.
pub data OldVersion {
  addresses: List<Addr>,
  ttl: Ttl,
  replaced_in: Int,
  withdrawn_at: Moment? = none,
}

pub fn OldVersion.is_forgotten(self, now: Moment) -> Bool {
  @withdrawn_at is not none and @earliest_forgotten(now) <= now
}

// If it's still being served, this supposes that it's withdrawn now.
pub fn OldVersion.earliest_forgotten(self, now: Moment) -> Moment {
  (@withdrawn_at else now) + Duration.from_seconds(@ttl)
}

// What a version counts for in its domain's quota. One that has no address counts as one.
pub fn counted_addresses(addresses: [Addr]) -> Size { max(addresses.size, 1) }
