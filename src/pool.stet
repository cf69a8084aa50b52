// Many lists that only grow, kept as chains of chunks in one large list. Unlike separate lists,
// they aren't copied as they grow, they get huge pages, and the system gets their memory back.
part proofs/pool

const chunk_size = 128

// The most items that can be pushed at once.
internal const block_size = 128

// With a partly filled chunk for each list, this many items still have 32-bit positions.
internal const max_items = 3 << 30
internal const max_lists = 1 << 20

internal type Pool<T: Plain> {
  items: List<T> = [],
  chains: Chains,
  // Every item so far, and the list that it's in.
  internal readonly log: ProofOnly<List<(Int, T)>> = proof_only([]),
}
  claim @items.size == @chains.capacity(), @log.size == @chains.count()
  claim @chains.arrange(@items, @log)

// Which places in the pool each list has.
type Chains {
  // The position after each list's last item, or 0 if it has none.
  ends: List<u32>,
  // For each chunk, what its list was like before it.
  links: List<Link> = [],
  // Each chunk's list.
  owners: ProofOnly<List<Int>> = proof_only([]),
}
  claim @ends.size <= max_lists, @owners.size == @links.size
  claim every list, end in @ends { end == 0 or @owners.get((end - 1) / chunk_size) == list }
  claim every chunk in 0..@links.size { is_linked(@ends, @links, @owners, chunk) }

type Link { end: u32, size: u32 }

internal spec fn Pool.list_count(self) -> Int { @chains.ends.size }

internal spec fn list_in<T: Exact>(log: [(Int, T)], list: Int) -> [T] {
  log.filter(entry => entry.0 == list).map(entry => entry.1)
}

internal fn Pool.new(list_count: Size) -> Pool<T> {
  require list_count <= max_lists
  claim result.list_count() == list_count, result.log.size == 0

  Pool { chains: Chains { ends: List.filled(list_count, u32(0)) } }
}

// Adds each item to the list that's given for its index. All their places are found first, so that
// the memory is on its way before it's written to.
internal inline fn Pool.push_block(edit self, items: [T], list_of: pure fn(Int) -> Int) {
  require items.size <= block_size
  proved require @log.size + items.size <= max_items
  proved require every at in 0..items.size { 0 <= list_of(at) < @list_count() }
  claim @list_count() == (old self).list_count()
  claim @log.size == old @log.size + items.size, identical(@log[..old @log.size], old @log)
  claim every at, item in items { identical(@log[old @log.size + at], (list_of(at), item)) }

  var places = [u32(0); block_size]
  spec var written = @items
  for at, item in items {
    invariant @log.size == old @log.size + at, identical(@log[..old @log.size], old @log)

    invariant written.size == @items.size,
      @items.size == @chains.capacity(),
      @chains.arrange(written, @log)
    invariant every done in 0..at {
      @chains.holds(places[done]) and identical(written[places[done]], items[done])
    }

    list = list_of(at)
    spec (chains, before) = (@chains, written)
    place = @chains.push(list)
    if place % chunk_size == 0 { @items.grow_by(chunk_size, item) }
    @items.prefetch(place)
    places[at] = place
    spec written = (written + @items[written.size..]).with_item_at(place, item)
    proof item_is_arranged(chains, @chains, before, written, @log, list, place)
    @log = proof_only(@log + [(list, item)])
  }

  for at, item in items {
    invariant every place, each in written {
      identical(each, @items[place]) or any next in at..items.size { places[next] == place }
    }

    @items[places[at]] = item
  }
}

// Gives a list one more place.
inline fn Chains.push(edit self, list: Int) -> u32 {
  proved require 0 <= list < @ends.size, @count() < max_items
  claim never panics
  claim @follow(old self, list, result), @count() == (old self).count() + 1
  claim @capacity() == (old self).capacity() + if result % chunk_size == 0 { chunk_size } else { 0 }

  // Each list leaves less than a chunk unused, so the pool is never much larger than its items.
  proof sum_bounds(@ends, end => room_after(end), 0, chunk_size)
  var place = @ends[list]
  if place % chunk_size == 0 {
    link = Link { end: place, size: u32(@size_of(list)) }
    place = u32(@links.size * chunk_size)
    @links.push(link)
    @owners = proof_only(@owners + [list])
  }

  @ends[list] = place + 1
  place
}

fn Chains.size_of(self, list: Int) -> Int {
  proved require 0 <= list < @ends.size
  claim result == size_at(@links, @ends[list]), 0 <= result <= @ends[list]

  if @ends[list] == 0 { return 0 }
  last = Int(@ends[list]) - 1
  @links[last / chunk_size].size + last % chunk_size + 1
}

internal fn Pool.size_of(self, list: Int) -> Int {
  proved require 0 <= list < @list_count()
  claim 0 <= result < 1 << 32
  claim result == list_in(@log, list).size

  @chains.size_of(list)
}

// A list's items, a chunk at a time.
internal fn Pool.chunks(self, list: Int) -> List<[T]> {
  proved require 0 <= list < @list_count()
  claim identical(result.flat_map(chunk => chunk), list_in(@log, list))

  var end: Int = @chains.ends[list]
  var chunks = List.filled(@size_of(list).ceil_div(chunk_size), @items[..0])
  for at in reverse 0..chunks.size {
    invariant @chains.has_end(list, end), at == size_at(@chains.links, end).ceil_div(chunk_size)
    invariant identical(
      chunks[at..].flat_map(chunk => chunk),
      list_in(@log, list)[size_at(@chains.links, end)..],
    )

    proof chunk_is_slice(self, list, end)
    chunk = (end - 1) / chunk_size
    chunks[at] = @items[chunk * chunk_size..end]
    end = @chains.links[chunk].end
  }

  chunks
}

// Asks for the chunk after this one, as the processor can't guess where that is.
internal inline fn prefetch_next<T: Plain>(chunks: [[T]], at: Size) {
  next = chunks.get(at + 1) else return
  for item in 0..chunk_size by 8 { next.prefetch(item) }
}

// Empties every list, and keeps the memory.
internal fn Pool.clear(edit self) {
  claim @list_count() == (old self).list_count(), @log.size == 0

  @items.clear()
  @chains.ends.fill(0)
  @chains.links.clear()
  @chains.owners = proof_only([])
  @log = proof_only([])
}
