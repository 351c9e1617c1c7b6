// Why the decoder follows the layout, one record at a time.
part of packed

spec fn Decoder.can_extend_to(self, ticks: Ticks) -> Bool {
  @ticks <= ticks < @ticks + (1 << @header.stamp_bits) and @tick.time_of(ticks) is not none
}

// Whether the chunk has the whole of the file's next record, and what's left once that's been read.
spec fn Decoder.has_next_record(
  self,
  chunk: [u8],
  at: Int,
  file: [u8],
  recorded: [Recorded],
) -> Bool {
  bits = @header.stamp_bits
  if not 0 <= @count <= min(recorded.size, events.max_value) { return false }
  if @count == recorded.size {
    record = layout.end_record(@count)
    return appears_at(chunk, record, at) and @offset + at + record.size == file.size
  }

  event = recorded[@count]
  turns = layout.whole_turns(@ticks, event.ticks, bits)
  record = if turns > 0 { layout.turns_record(turns) } else { layout.event_record(event, bits) }
  after = @offset + at + record.size
  appears_at(chunk, record, at)
    and if turns > 0 {
      @ticks + (turns << bits) <= event.ticks
        and layout.has_records(file, after, @ticks + (turns << bits), recorded, @count, bits)
    } else {
      @can_extend_to(event.ticks)
        and layout.has_records(file, after, event.ticks, recorded, @count + 1, bits)
    }
}

proof fn next_record_is_in_chunk(
  decoder: Decoder,
  chunk: [u8],
  ends_file: Bool,
  at: Size,
  file: [u8],
  recorded: [Recorded],
) {
  require not decoder.is_finished, ends_file or at < chunk.size - max_record_size
  require decoder.is_reading(file, decoder.offset + at, recorded),
    is_chunk(chunk, ends_file, file, decoder.offset)
  claim decoder.has_next_record(chunk, at, file, recorded)

  if decoder.count == recorded.size { varints_are_short(decoder.count) }
}

proof fn varints_are_short(n: Value) { claim leb128.encoding(n).size <= 10 }
