// Text that the report repeats has to be short, or one message could make it too large to print.

// This is the longest that an email address can be, and far longer than a name.
const max_bytes = 254

pub fn of(text: Str) -> Text {
  if text.size <= max_bytes { text } else { "{text.first_bytes(max_bytes)}…" }
}

expect of("a".repeat(254)) == "a".repeat(254)
expect of("a".repeat(255)) == "a".repeat(254) + "…"
