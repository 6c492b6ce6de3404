// The fields that have been written, and that the copier has yet to replay.
//
// An entry holds no value, since replaying it reads the original. So one entry covers any number of
// writes to its field, and the log can't outgrow the space.
import bitset { BitSet }
import ./space { Space, WordCount }

part proofs/write_log

// An object's offset in the originals, and one of its fields. Fields are numbered through the
// space's cells, and then on through its numbers.
internal data Entry { object: u32, field: Size }

internal type WriteLog { internal readonly entries: List<Entry>, fields: BitSet }
  claim every field: Int {
    @fields.has(field) == any entry in @entries { entry.field == field }
  }
  // No field waits in the log twice.
  claim every i in 0..@entries.size, j in 0..i { @entries[i].field != @entries[j].field }

// Returns a log with room for every field of a space, so that no write waits for it to grow.
internal fn WriteLog.new(capacity: WordCount, field_count: Size) -> WriteLog {
  var entries = List<Entry>()
  entries.reserve(capacity)
  bits = List.filled(field_count.ceil_div(64), u64(0))
  WriteLog { entries, fields: BitSet.of_words(bits) }
}

internal fn WriteLog.empty() -> WriteLog { WriteLog { entries: [], fields: BitSet.new() } }

internal fn WriteLog.size(self) -> Size { @entries.size }

internal fn WriteLog.record(edit self, entry: Entry) {
  claim @entries == old @entries or @entries == old @entries + [entry]
  claim any waiting in @entries { waiting.field == entry.field }

  if @fields.add(entry.field) { @entries.push(entry) }
}

// Has the system map a field's bit.
internal fn WriteLog.touch(edit self, field: Size) {
  claim @entries == old @entries

  if @fields.add(field) { @fields.remove(field) }
}

// Takes an entry to replay. The next write to its field will be logged again.
internal fn WriteLog.pop(edit self) -> Entry? {
  claim if result is some(entry) {
    old @entries == @entries + [entry] and not is_logged(@entries, entry.field)
  }

  entry = try @entries.pop()
  @fields.remove(entry.field)
  entry
}
