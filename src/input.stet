// What the readers of the three input files share.
import text_search
import unicode

// A mistake in a file. The message says where it is, and the caller adds the file's name.
pub data Invalid { message: Text }

// The form in which room types and other labels are compared, so that "Twin " equals "TWIN".
pub fn normalize(label: Str) -> Text { unicode.words(text_search.fold(label)).list().join(" ") }

expect normalize("  Junior   SUÍTE ") == "junior suite"
