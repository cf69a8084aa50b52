// Why a chain of chunks holds its list's items, in order, and no other list's.
part of pool

// The size of a list that ends here.
spec fn size_at(links: [Link], end: Int) -> Int {
  if end > 0 and links.get((end - 1) / chunk_size) is some(link) {
    link.size + (end - 1) % chunk_size + 1
  } else {
    0
  }
}

// A chunk follows a full one of the same list, and is full itself unless it's the list's last.
spec fn is_linked(ends: [u32], links: [Link], owners: [Int], chunk: Int) -> Bool {
  link = links.get(chunk) else return false
  list = owners.get(chunk) else return false
  end = ends.get(list) else return false
  link.end % chunk_size == 0
    and link.size % chunk_size == 0
    and link.size <= link.end <= chunk * chunk_size
    and link.size == size_at(links, link.end)
    and (link.end == 0 or owners.get((link.end - 1) / chunk_size) == list)
    and end > 0
    and ((end - 1) / chunk_size == chunk or link.size + chunk_size <= size_at(links, end))
}

spec fn room_after(end: u32) -> Int { (chunk_size - end % chunk_size) % chunk_size }

spec fn Chains.capacity(self) -> Int { @links.size * chunk_size }

spec fn Chains.count(self) -> Int { @capacity() - @ends.sum(end => room_after(end)) }

spec fn Chains.size(self, list: Int) -> Int { size_at(@links, @ends.get(list) else 0) }

// The list that a place is for, and its index in that list.
spec fn Chains.owner(self, place: Int) -> Int { @owners.get(place / chunk_size) else 0 }

spec fn Chains.index(self, place: Int) -> Int { size_at(@links, place + 1) - 1 }

spec fn Chains.holds(self, place: Int) -> Bool {
  0 <= place < @capacity() and 0 <= @index(place) < @size(@owner(place))
}

spec fn Chains.has_end(self, list: Int, end: Int) -> Bool {
  end == 0 or (@holds(end - 1) and @owner(end - 1) == list)
}

// Each list has as many places as items, and each place has its item.
spec fn Chains.arrange<T: Exact>(self, items: [T], log: [(Int, T)]) -> Bool {
  (every list in 0..@ends.size { @size(list) == list_in(log, list).size })
    and every place, item in items {
      not @holds(place) or identical(list_in(log, @owner(place)).get(@index(place)), item)
    }
}

// They're the earlier chains, with this place added to this list.
spec fn Chains.follow(self, earlier: Chains, list: Int, place: Int) -> Bool {
  @ends.size == earlier.ends.size
    and (every each in 0..@ends.size { @size(each) == earlier.size(each) + Int(each == list) })
    and @holds(place)
    and not earlier.holds(place)
    and @owner(place) == list
    and @index(place) == earlier.size(list)
    and every each in 0..@capacity() {
      each == place
        or (@holds(each) == earlier.holds(each)
          and (not @holds(each)
            or (@owner(each) == earlier.owner(each) and @index(each) == earlier.index(each))))
    }
}

proof fn item_is_arranged<T: Exact>(
  earlier: Chains,
  chains: Chains,
  before: [T],
  after: [T],
  log: [(Int, T)],
  list: Int,
  place: Int,
) {
  require earlier.arrange(before, log), chains.follow(earlier, list, place)
  require before.size == earlier.capacity(),
    before.size <= after.size,
    after.size == chains.capacity()
  require every each, item in before { each == place or identical(after[each], item) }

  claim chains.arrange(after, log + [(list, after[place])])
}

proof fn chunk_is_slice<T: Plain>(pool: Pool<T>, list: Int, end: Int) {
  spec chunk = (end - 1) / chunk_size
  spec link = pool.chains.links[chunk]

  require end > 0, pool.chains.has_end(list, end)

  claim pool.chains.has_end(list, link.end), link.size == size_at(pool.chains.links, link.end)
  claim link.size % chunk_size == 0
  claim identical(
    pool.items[chunk * chunk_size..end],
    list_in(pool.log, list)[link.size..size_at(pool.chains.links, end)],
  )
}
