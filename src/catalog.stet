// Keeps track of the server's partials and who is using them, and decides which one goes next.
// Every task shares this state, so a panic here would end the whole server.
import ./partial { Key }

const max_age = 24h * 7

pub shared port Partials = Catalog {
  join,
  leave,
  has,
  keys,
  first_idle,
  next_for_room,
  lacks_room_for,
  admit,
  note,
  forget,
  close_name,
  expired,
  take_unsynced,
}

pub data Entry { packets: Size, last_useful: Moment }

// Partials are dropped from the least worth up.
pub fn Entry.worth(self) -> (Size, Moment) { (@packets, @last_useful) }

pub fn Entry.has_expired(self, now: Moment) -> Bool {
  claim result == (now - @last_useful >= 168h)

  now - @last_useful >= max_age
}

// A *user* is a running upload that keeps its packets, whether or not it has any yet.
pub type Catalog {
  limit: Size,
  entries: Map<Key, Entry>,
  users: Map<u64, Key> = Map(),
  next_user: u64 = 0,
  unsynced: Set<Key> = Set(),  // Those that have grown or gone since they were last synced.
}
  claim @entries.size <= @limit

pub fn Catalog.new(limit: Size, take entries: Map<Key, Entry>) -> Catalog {
  require entries.size <= limit

  Catalog { limit, entries }
}

pub fn Catalog.join(edit self, key: Key) -> u64 {
  claim never panics

  @next_user +%= 1
  @users[@next_user] = key
  @next_user
}

pub fn Catalog.leave(edit self, user: u64) {
  claim never panics

  _ = @users.swap_remove(user)
}

pub fn Catalog.has(self, key: Key) -> Bool { @entries.has(key) }

pub fn Catalog.keys(self) -> List<Key> { @entries.keys() }

fn Catalog.is_in_use(self, key: Key) -> Bool { @users.any((_, used) => used == key) }

// No upload is using it, and no other such partial has fewer packets, or as many and has been
// longer without a useful one.
spec fn Catalog.is_first_idle(self, key: Key) -> Bool {
  @entries.get(key) is some(first) and not @is_in_use(key) and every other, entry in @entries {
    @is_in_use(other)
      or first.packets < entry.packets
      or (first.packets == entry.packets and first.last_useful <= entry.last_useful)
  }
}

pub fn Catalog.first_idle(self) -> Key? {
  claim never panics
  claim if result is some(key) {
    @is_first_idle(key)
  } else {
    every key, _ in @entries { @is_in_use(key) }
  }

  idle = @entries.entry_list().filter(entry => not @is_in_use(entry.key))
  idle.min_by(entry => entry.value.worth())?.key
}

// Chooses a partial to drop, so that a file can be saved. Of those in use, the file's own is first,
// since the save will end it anyway.
pub fn Catalog.next_for_room(self, own: Key) -> Key? {
  claim never panics
  claim if result is some(chosen) {
    @entries.has(chosen)
      and (@is_first_idle(chosen) or every key, _ in @entries { @is_in_use(key) })
  } else {
    @entries.is_empty()
  }

  if @first_idle() is some(key) { return key }
  if @entries.has(own) { return own }
  @entries.entry_list().min_by(entry => entry.value.worth())?.key
}

// Returns true if the user's partial can only be kept in place of another.
pub fn Catalog.lacks_room_for(self, user: u64) -> Bool {
  @users.get(user) is some(key) and not @entries.has(key) and @entries.size >= @limit
}

// With `:replacing`, the caller has to drop that partial's file.
pub type Admission = granted | replacing(Key) | refused

// Asks for a user's partial to be among those that are kept. One that's refused runs without it.
pub fn Catalog.admit(edit self, user: u64, now: Moment) -> Admission {
  claim never panics

  // A partial makes way only at the limit, and only if it's first in line. No other is touched.
  claim if result is :replacing(gone) {
    old @entries.size == @limit and (old self).is_first_idle(gone)
  }

  claim every key, entry in old @entries { result == :replacing(key) or @entries.get(key) == entry }

  // A user is refused only at the limit, and only if all the partials are in use.
  claim if result is :refused and (old @users).has(user) {
    old @entries.size == @limit and every key, _ in old @entries { (old self).is_in_use(key) }
  }

  key = @users.get(user) else return :refused
  if @entries.has(key) { return :granted }

  var admission = Admission.granted
  if @entries.size >= @limit {
    gone = @first_idle() else {
      @leave(user)
      return :refused
    }

    @forget(gone)
    admission = :replacing(gone)
  }

  @entries[key] = Entry { packets: 0, last_useful: now }
  admission
}

// Takes note that a partial has gained a packet.
pub fn Catalog.note(edit self, key: Key, entry: Entry) {
  claim never panics

  if @entries.has(key) { @entries[key] = entry }
  @unsynced.add(key)
}

pub fn Catalog.forget(edit self, key: Key) {
  claim never panics

  if @entries.swap_remove(key) is not none { @unsynced.add(key) }
}

// Once a name has been stored, its running uploads keep nothing more. Returns its partials.
pub fn Catalog.close_name(edit self, name_hash: [u8; 32]) -> List<Key> {
  claim never panics
  claim every key: Key {
    result.has(key) == (@entries.has(key) and key.name_hash == name_hash)
  }

  @users.retain((_, key) => key.name_hash != name_hash)
  @entries.keys().filter(key => key.name_hash == name_hash)
}

pub fn Catalog.expired(self, now: Moment) -> List<Key> {
  @entries.filter_map((key, entry) => if entry.has_expired(now) { key } else { none })
}

pub fn Catalog.take_unsynced(edit self) -> List<Key> {
  claim never panics

  replace(edit @unsynced, Set()).keys()
}
