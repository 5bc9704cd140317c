// Says where a venue's file is wrong, by the names that she gave its places and passages.
import json { Json }
import ../../venue { Passage, Place }

// The error's own text hides those names, and its path leaves their escapes in and cuts them short.
// So the places or the passages are read again, one at a time.
pub fn message(source: [u8], error: json.Error) -> Text {
  named: Text? = match error.path.cut('.').0 {
    "places" => first_refused<Place>(source, "places", "place") catch _ { none }
    "passages" => first_refused<Passage>(source, "passages", "passage") catch _ { none }
    else => none
  }

  named else "{error}"
}

// Fails if the section itself can't be read.
fn first_refused<T: Json + Owned>(source: [u8], section: Str, noun: Str) -> Text? {
  doc = json.parse_with(source, json.Options { allow_duplicates: true, keep_deeper_raw: true })
  var names = Set<Text>()
  for entry in doc.at(section).entries() {
    subject = "the {noun} '{entry.name}'"
    if not names.add(entry.name) { return "{subject} appears twice" }
    _ = entry.value.decode_strict<T>() catch e {
      own_path = entry.value.error("is refused").path
      field = e.path.strip_prefix("{own_path}.") else return "{subject} {e.reason}"
      return "in {subject}, {field}: {e.reason}"
    }
  }

  none
}
