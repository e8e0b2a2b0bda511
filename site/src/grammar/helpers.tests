import ./lexicon { Lexicon }

// As a constant it's built once, and not again for each generated input.
pub const known_words = Lexicon()
