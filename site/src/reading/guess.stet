// Some text is only guessed to be code or a quotation. It stays as typed, but may be prose.

pub type Grounds = unclosed_quotation | unclosed_code | statement | joined_words

// The first `sure_size` bytes aren't in doubt. They're an opening mark, or a quotation or code that
// has an unclosed mark in it.
pub data Guess { grounds: Grounds, sure_size: Int = 0 }

// How many bytes a quotation or some code takes up, and whether that's only a guess.
pub data Extent { size: Int, guess: Guess? = none }
