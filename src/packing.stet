// Makes a new notebook from a log.
part proofs/packing

import ./chapter { is_rounding }
import ./cutting { encode_chapters, is_coding_of, start_of, usual_chapter_size }
import ./fidelity
import ./notebook { Notebook, open }
import ./restoring { all_decode, are_readable, are_sound, strikes_of, unpack }
import ./self_check { is_packing_of }
import ./strength
import ./strikes { Log, Strike, is_valid, is_well_formed }
import ./timeline { Precision, Tolerance }

// Whether these bytes hold this log, with each phrase written in the cheapest way that was found.
pub spec fn is_notebook_of(bytes: [u8], log: Log, tolerance: Tolerance) -> Bool {
  any notebook: Notebook {
    bytes == notebook.file()
      and notebook.precision == Precision { places: log.places, tolerance }
      and is_coding_of(notebook, log.strikes)
  }
}

pub fn pack(log: Log, tolerance: Tolerance, chapter_size: Size = usual_chapter_size) -> List<u8> {
  require is_well_formed(log), chapter_size >= 1
  proved require is_valid(log)
  claim is_notebook_of(result, log, tolerance)
  claim unpack(result) returns back
    and back.places == log.places
    and is_rounding(log.strikes, back.strikes, tolerance)
    and fidelity.keeps_promises(log.strikes, back.strikes, tolerance)

  bytes = encode(log, tolerance, chapter_size)
  proof packing_is_restored(bytes, log, tolerance)
  is_sound = is_packing_of(bytes, log, tolerance)

  // No valid log fails the check. It stays, in case the machine or the toolchain is at fault.
  prove is_sound
  if not is_sound { panic("a new notebook doesn't match its log") }
  bytes
}

fn encode(log: Log, tolerance: Tolerance, chapter_size: Size) -> List<u8> {
  proved require is_valid(log)
  claim is_notebook_of(result, log, tolerance)

  precision = Precision { places: log.places, tolerance }
  Notebook { precision, chapters: encode_chapters(log.strikes, precision, chapter_size) }.to_bytes()
}

// Every notebook that `pack` could make is restored, and keeps the promises to its log.
pub proof fn packing_is_restored(bytes: [u8], log: Log, tolerance: Tolerance) {
  require is_notebook_of(bytes, log, tolerance)
  claim unpack(bytes) returns back
    and back.places == log.places
    and is_rounding(log.strikes, back.strikes, tolerance)
    and fidelity.keeps_promises(log.strikes, back.strikes, tolerance)

  coding_is_restored(open(bytes), log.strikes)
}
