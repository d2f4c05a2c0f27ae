// The names that makers give their cellars.
import unicode

const max_characters = 40

// The cut can leave a space at the end, so this trims after it too.
pub fn tidy_name(text: Str) -> Text { unicode.trim(unicode.trim(text).first_chars(max_characters)) }

expect tidy_name(" \u{a0}Tom  & Jo\t") == "Tom  & Jo"
expect tidy_name(" " + "🧊".repeat(41)) == "🧊".repeat(40)
expect tidy_name("x".repeat(39) + " y") == "x".repeat(39)
