// A chapter is a run of phrases that's coded on its own, with nothing learned beforehand.
import ./performer { Performer }
import ./phrase
import ./phrase_code { PhraseCode }
import ./range_coder { Damaged, Decoder, Encoder }
import ./strikes { Strike }
import ./timeline { Precision }

pub data Chapter { strike_count: Size, bytes: [u8] }

pub fn encode(strikes: [Strike], precision: Precision) -> List<u8> {
  var performer = Performer.new(precision)
  var code = PhraseCode.new(performer.timeline.step()), encoder = Encoder.new()
  var at = 0
  while at < strikes.size {
    end = at + phrase.first_size(strikes[at..])
    code.put(edit encoder, performer.describe(strikes[at..end], none))
    at = end
  }

  var bytes = List<u8>()
  encoder.finish(edit bytes)
  bytes
}

pub fn Chapter.decode(self, precision: Precision) -> List<Strike> {
  var performer = Performer.new(precision)
  var code = PhraseCode.new(performer.timeline.step()), decoder = Decoder.new(@bytes)
  var strikes = List<Strike>()
  while strikes.size < @strike_count { performer.perform(code.get(edit decoder), edit strikes) }
  if strikes.size > @strike_count { fail Damaged {} }
  decoder.finish()
  strikes
}
