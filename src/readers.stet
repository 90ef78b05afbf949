// What each reader follows.
import server/store
import ./remarks { Name }

const max_groups = 64
const max_version = 999_999_999

pub type Groups = List<Name> where it.size <= max_groups
pub type Version = Int where 0 <= it <= max_version

// A laptop numbers each list of groups, so that a late packet can't bring back an older list.
pub data Subscription { version: Version = 0, groups: Groups = [] }

pub type Readers { subscriptions: store.Table<Name, Subscription> = store.Table() }

pub Readers is store.Tables

pub fn Readers.new() -> Readers { Readers {} }

pub fn Readers.subscription(self, reader: Name) -> Subscription {
  @subscriptions.get(reader) else Subscription {}
}

// Does nothing unless `wanted` is newer than the reader's subscription.
pub fn Readers.follow(edit self, reader: Name, wanted: Subscription) {
  if wanted.version <= @subscription(reader).version { return }
  @subscriptions.put(reader, wanted)
}
