// Which groups each reader follows, and which of their old remarks are left out.
part of readers

const max_groups = 64

pub type Groups = List<Name> where it.size <= max_groups

// What a FOLLOW asks for. `from_now` has those of its groups that came with a `+`.
pub data GroupList { version: Version, groups: Groups, from_now: List<Name> = [] }

pub data Subscription {
  version: Version = 0,
  groups: Groups = [],
  starts: Map<Name, Arrival> = Map(),   // Each `+` group's backlog is what arrived before this.
  earlier: Map<Name, Earlier> = Map(),  // for each group that was joined without a `+`
}

// The arrivals from `start` to just before `end`.
pub data Span { start: Arrival = 0, end: Arrival = 0 }

fn Span.has(self, arrival: Arrival) -> Bool { @start <= arrival < @end }

// A joined group's earlier remarks that were still to be brought when the groups last changed.
pub data Earlier {
  arrivals: Span = Span {},
  was_begun: Bool = false,  // A pass had started on them, so they go ahead of a newer group's.
}

fn Subscription.lists(self, group: Name) -> Bool { @groups.has(group) or @starts.has(group) }

pub fn Readers.subscription(self, reader: Name) -> Subscription {
  @subscriptions.get(reader) else Subscription {}
}

pub fn Readers.groups(self, reader: Name) -> Groups { @subscription(reader).groups }

// A group without a `+` has no backlog, so it starts at 0.
pub fn Readers.start(self, reader: Name, group: Name) -> Arrival {
  @subscriptions.read(reader, subscription => subscription.starts.get(group) else 0) else 0
}

// A group's backlog, or else its earlier remarks.
fn Readers.old_remarks(self, reader: Name, group: Name) -> Span {
  found = @subscriptions.read(reader, subscription => {
    if subscription.starts.get(group) is some(end) { return Span { end } }
    subscription.earlier.get(group)?.arrivals else Span {}
  })

  found else Span {}
}
