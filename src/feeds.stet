// A feed is everything that has been released to one reader, in order. It only ever grows.
import server/store
import ./remarks { Name, RemarkId }

// How many entries of a feed come before this one.
pub type Position = Size

pub type Entry = remark(RemarkId) | gap(RemarkId)

pub fn Entry.id(self) -> RemarkId {
  match self {
    :remark(id) | :gap(id) => id
  }
}

pub type Feeds {
  sizes: store.Table<Name, Size> = store.Table(),
  pub readonly entries: store.Table<(Name, Position), Entry, store.OnDisk> = store.Table(),
  // These two find an entry by its id.
  remark_positions: store.Table<(Name, RemarkId), Position, store.OnDisk> = store.Table(),
  gap_positions: store.Table<(Name, RemarkId), Position, store.OnDisk> = store.Table(),
}

pub Feeds is store.Tables

pub fn Feeds.new() -> Feeds { Feeds {} }

pub fn Feeds.size(self, reader: Name) -> Size { @sizes.get(reader) else 0 }

pub fn Feeds.entry(self, reader: Name, position: Position) -> Entry {
  @entries.get((reader, position)) else panic("a feed has an entry at each position below its size")
}

pub fn Feeds.has_remark(self, reader: Name, id: RemarkId) -> Bool {
  @remark_positions.has((reader, id))
}

pub fn Feeds.has_remark_or_gap(self, reader: Name, id: RemarkId) -> Bool {
  @has_remark(reader, id) or @gap_positions.has((reader, id))
}

pub fn Feeds.append(edit self, reader: Name, entry: Entry) {
  position = @size(reader)
  @sizes.put(reader, position + 1)
  @entries.insert((reader, position), entry)
  match entry {
    :remark(id) => @remark_positions.insert((reader, id), position)
    :gap(id) => @gap_positions.insert((reader, id), position)
  }
}
