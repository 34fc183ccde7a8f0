// The idempotency keys of recent password changes. The store remembers other writes' keys itself,
// but `members.new_password` ignores them.
import error
import server/http
import server/rules
import server/store

const lifetime = 24h  // as for the store's own keys

// An account's id, and the hash of a key that it sent.
pub type Key = (Text, Text)

pub fn key_of(request: http.Request, account: Str) -> Key? {
  sent = try request.header("idempotency-key")
  if sent == "" { none } else { (account, rules.hash_key(sent)) }
}

data ByTime { used_at: store.Index<Moment> }

ByTime is store.Indexes<Key, Moment> {
  fn add_keys(edit self, _key: Key, used_at: Moment) { @used_at.add(used_at) }
}

pub type PasswordKeys { used: store.Table<Key, Moment, store.InMemory, ByTime> = store.Table() }
pub PasswordKeys is store.Tables

pub fn PasswordKeys.new() -> PasswordKeys { PasswordKeys {} }

pub fn PasswordKeys.refuse_repeat(self, key: Key?, now: Moment) {
  if key is some(sent) and @used.get(sent) is some(used_at) and now < used_at + lifetime {
    fail error.conflict("That key has already changed the password.", code: "already_done")
  }
}

// This also clears away expired keys, though few enough to keep the change short.
pub fn PasswordKeys.use_once(edit self, key: Key?, now: Moment) {
  @refuse_repeat(key, now)
  _ = @used.remove_range_by(it => it.used_at, :before(now - lifetime), limit: 100)
  if key is some(sent) { @used.put(sent, now) }
}
