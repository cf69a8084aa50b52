// Many lists that only grow, kept as chains of chunks in one large list. Unlike separate lists,
// they aren't copied as they grow, they get huge pages, and the system gets their memory back.

const chunk_size = 128

// The most items that can be pushed at once.
internal const block_size = 128

// The caller keeps it below 2^32 items.
internal type Pool<T: Plain> {
  items: List<T> = [],
  // The position after each list's last item, or 0 if it has none.
  ends: List<u32>,
  // For each chunk, what its list was like before it.
  links: List<Link> = [],
}

type Link { end: u32, size: u32 }

internal fn Pool.new(list_count: Size) -> Pool<T> { Pool { ends: List.filled(list_count, u32(0)) } }

// Adds each item to the list that's given for its index. All their places are found first, so that
// the memory is on its way before it's written to.
internal inline fn Pool.push_block(edit self, items: [T], list_of: fn(Int) -> Int) {
  require items.size <= block_size

  var places = [u32(0); block_size]
  for at, item in items {
    list = list_of(at)
    var place = @ends[list]
    if place % chunk_size == 0 { place = @start_chunk(list, item) }
    @ends[list] = place + 1
    @items.prefetch(place)
    places[at] = place
  }

  for at, item in items { @items[places[at]] = item }
}

fn Pool.start_chunk(edit self, list: Int, filler: T) -> u32 {
  @links.push(Link { end: @ends[list], size: u32(@size_of(list)) })
  @items.grow_by(chunk_size, filler)
  u32(@items.size - chunk_size)
}

internal fn Pool.size_of(self, list: Int) -> Int {
  if @ends[list] == 0 { return 0 }
  last = Int(@ends[list]) - 1
  @links[last / chunk_size].size + last % chunk_size + 1
}

// Visits a list's chunks, from the last to the first.
internal inline fn Pool.each_chunk(self, list: Int, visit: fn([T])) {
  var end: Int = @ends[list]
  for _ in 0..@size_of(list).ceil_div(chunk_size) {
    chunk = (end - 1) / chunk_size
    items = @items[chunk * chunk_size..end]
    end = @links[chunk].end

    // The processor can't guess where the next chunk is.
    @links.prefetch(end / chunk_size - 1)
    for at in 0..chunk_size by 8 { @items.prefetch(end - chunk_size + at) }
    visit(items)
  }
}

// Empties every list, and keeps the memory.
internal fn Pool.clear(edit self) {
  @items.clear()
  @ends.fill(0)
  @links.clear()
}
