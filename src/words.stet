// Text that people write: a message's body, a name or a company.
import unicode

// Unicode's spaces count, as well as ASCII's.
pub fn is_blank(text: Str) -> Bool { unicode.trim(text).is_empty() }
