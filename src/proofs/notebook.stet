part of notebook

spec fn chapter_bytes(part: Chapter, is_mixed: Bool) -> [u8] {
  (if is_mixed { leb128.encoding(part.precision.places) } else { [] })
    + leb128.encoding(part.strike_count)
    + leb128.encoding(part.bytes.size)
    + part.bytes
}

spec fn bytes_of(chapters: [Chapter], is_mixed: Bool) -> [u8] {
  chapters.flat_map(part => chapter_bytes(part, is_mixed))
}

spec fn Notebook.version(self) -> u8 {
  if @is_mixed() { mixed_version } else { uniform_version }
}

spec fn Notebook.heading(self) -> [u8] {
  leb128.encoding(@precision.places)
    + leb128.encoding(@precision.tolerance)
    + leb128.encoding(@chapters.size)
}

spec fn Notebook.contents(self) -> [u8] { @heading() + bytes_of(@chapters, @is_mixed()) }

pub spec fn Notebook.file(self) -> [u8] {
  checked = magic.bytes + [@version()] + @contents()
  sum = crc.crc32_of(0, checked)
  checked + [u8.wrap(sum), u8.wrap(sum >> 8), u8.wrap(sum >> 16), u8.wrap(sum >> 24)]
}
