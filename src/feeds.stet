// A feed is everything that has been released to one reader, in order. It only ever grows.
import server/store
import ./remarks { Name, RemarkId }

// How many entries of a feed come before this one.
pub type Position = Size

pub type Entry = remark(RemarkId) | gap(RemarkId) | removed(RemarkId)

pub fn Entry.id(self) -> RemarkId {
  match self {
    :remark(id) | :gap(id) | :removed(id) => id
  }
}

pub type Feeds {
  sizes: store.Table<Name, Size> = store.Table(),
  pub readonly entries: store.Table<(Name, Position), Entry, store.OnDisk> = store.Table(),
  // These two find an entry by its id. Both kinds of marker share the second, so a remark can
  // only have one.
  remark_positions: store.Table<(Name, RemarkId), Position, store.OnDisk> = store.Table(),
  marker_positions: store.Table<(Name, RemarkId), Position, store.OnDisk> = store.Table(),
}

pub Feeds is store.Tables { marker_positions as "gap_positions" }

pub fn Feeds.new() -> Feeds { Feeds {} }

pub fn Feeds.size(self, reader: Name) -> Size { @sizes.get(reader) else 0 }

pub fn Feeds.entry(self, reader: Name, position: Position) -> Entry {
  @entries.get((reader, position)) else panic("a feed has an entry at each position below its size")
}

pub fn Feeds.has_remark(self, reader: Name, id: RemarkId) -> Bool {
  @remark_positions.has((reader, id))
}

pub fn Feeds.has_remark_or_marker(self, reader: Name, id: RemarkId) -> Bool {
  @has_remark(reader, id) or @marker_positions.has((reader, id))
}

pub fn Feeds.append(edit self, reader: Name, entry: Entry) {
  proved require @position_of(reader, entry) is none
  claim if (old self).is_valid() { @is_valid() }
  claim @extends(old self, reader) and @size(reader) == old @size(reader) + 1
  claim @entries.row((reader, old @size(reader))) == entry
  claim @entries.differs_only_at(old @entries, (reader, old @size(reader)))
  claim every id: RemarkId {
    entry == :remark(id)
      or @position_of(reader, :remark(id)) == old @position_of(reader, :remark(id))
  }

  position = @size(reader)
  @sizes.put(reader, position + 1)
  @entries.insert((reader, position), entry)
  match entry {
    :remark(id) => @remark_positions.insert((reader, id), position)
    :gap(id) | :removed(id) => @marker_positions.insert((reader, id), position)
  }
}

// ## Terms for claims

pub spec fn Feeds.position_of(self, reader: Name, entry: Entry) -> Position? {
  match entry {
    :remark(id) => @remark_positions.row((reader, id))
    :gap(id) | :removed(id) => @marker_positions.row((reader, id))
  }
}

pub spec fn Feeds.has_gone_out(self, reader: Name, id: RemarkId) -> Bool {
  @remark_positions.row((reader, id)) is not none or @marker_positions.row((reader, id)) is not none
}

// Whether the remark or its marker is among the first `count` entries.
pub spec fn Feeds.has_among_first(self, reader: Name, id: RemarkId, count: Int) -> Bool {
  (@remark_positions.row((reader, id)) is some(position) and position < count)
    or (@marker_positions.row((reader, id)) is some(position) and position < count)
}

// The tables agree with each other.
pub spec fn Feeds.is_valid(self) -> Bool {
  (every reader: Name, position: Position {
    if @entries.row((reader, position)) is some(entry) {
      position < @size(reader) and @position_of(reader, entry) == position
    } else {
      position >= @size(reader)
    }
  })
    and (every reader: Name, id: RemarkId {
      if @remark_positions.row((reader, id)) is some(position) {
        @entries.row((reader, position)) == :remark(id)
      }
    })
    and (every reader: Name, id: RemarkId {
      if @marker_positions.row((reader, id)) is some(position) {
        marker = @entries.row((reader, position))
        marker == :gap(id) or marker == :removed(id)
      }
    })
}

// Whether this is `was` with entries added to the end of one reader's feed.
pub spec fn Feeds.extends(self, was: Feeds, reader: Name) -> Bool {
  @size(reader) >= was.size(reader)
    and (every other: Name { other == reader or @size(other) == was.size(other) })
    and (every owner: Name, position: Position {
      @entries.row((owner, position)) == was.entries.row((owner, position))
        or (owner == reader and was.entries.row((owner, position)) is none)
    })
    and (every owner: Name, id: RemarkId {
      @remark_positions.row((owner, id)) == was.remark_positions.row((owner, id))
        or (owner == reader
          and was.remark_positions.row((owner, id)) is none
          and @remark_positions.row((owner, id)) is some(position)
          and position >= was.size(reader))
    })
    and (every owner: Name, id: RemarkId {
      @marker_positions.row((owner, id)) == was.marker_positions.row((owner, id))
        or (owner == reader
          and was.marker_positions.row((owner, id)) is none
          and @marker_positions.row((owner, id)) is some(position)
          and position >= was.size(reader))
    })
}
