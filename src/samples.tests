// Helpers that several modules' tests share.
import ./index { Index }
import ./trace_file
import ./trace_text

pub fn index_of(text: Str) -> Index {
  file = trace_text.pack(text)
  index.build(trace_file.open(file))
}
