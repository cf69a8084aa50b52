// Why a tally holds only the keys of the records that were added.
part of tally

proof fn keys_were_added<T: Summand + Plain>(items: [T], added: [Record], max_word: u64) {
  require have_records(items), every record in added { record.key.word <= max_word }
  require every figure: Figure { figure.is_amount or figure.over(items) <= figure.over(added) }

  claim every at, item in items { item.cell().key.word <= max_word } by {
    item_is_counted(items, at, u64.max_value())
  }
}

proof fn counts_are_not_negative<T: Summand + Plain>(items: [T]) {
  require have_records(items)

  claim every figure: Figure { figure.is_amount or figure.over(items) >= 0 }
}

proof fn keys_are_in_range(tally: Tally) {
  claim every record in tally.arrivals { record.key.word <= tally.max_word }
  claim are_in_shards(tally.cells, tally.batch.packing)

  counts_are_not_negative(tally.arrivals)
  keys_were_added(tally.arrivals, tally.added, tally.max_word)
  keys_were_added(tally.cells, tally.added, tally.max_word)
}

// No record is beyond the last shard.
proof fn sum_has_every_record(
  cells: [Cell],
  added: [Record],
  batch: Batch,
  earlier: [Cell],
  max_word: u64,
) {
  spec packing = batch.packing
  spec records = batch.all_records()

  require is_sum(cells, packing.select(records, 0, packing.shard_count), earlier),
    have_records(earlier)
  require every figure: Figure {
    figure.over(added) == figure.over(records) + figure.over(earlier)
  }

  require max_word >> packing.shift < packing.shard_count,
    every record in added { record.key.word <= max_word }

  claim every figure: Figure { figure.over(cells) == figure.over(added) }

  counts_are_not_negative(earlier)
  keys_were_added(records, added, max_word)
}

proof fn table_has_its_records_keys(cells: [Cell], records: [Record], layout: Layout) {
  require is_table_of(cells, records, Grain.whole()),
    every record in records { record.key.word <= layout.finest().mask }

  claim is_table(cells, layout.finest()),
    every cell in cells { cell.key.word <= layout.finest().mask }
  claim (every cell in cells { layout.names(cell.key.word) })
    == every record in records { layout.names(record.key.word) }

  prove every at, cell in cells {
    any record in records { record.key == cell.key }
  } by {
    key_is_shared(cells, records, Grain.whole(), at)
  }

  prove every at, record in records {
    any cell in cells { record.key == cell.key }
  } by {
    key_is_shared(records, cells, Grain.whole(), at)
  }
}
