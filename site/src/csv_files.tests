// What becomes of a CSV file, for the tests that read one without the page.
import ./register { Register }
import ./register_csv { decode }

pub fn register_in(text: Str) -> Register { decode(text).register }

pub fn refusal_of(text: Str) -> Text {
  _ = decode(text) catch refusal { return refusal.reason }
  "It was imported."
}
