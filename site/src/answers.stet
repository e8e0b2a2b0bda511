// What the writer has said about the uncertain words.
import ./grammar/address { Forms }

// An answer holds all three forms, so it's still good when another client is chosen.
pub type Answer = reader(Forms) | leave

// Each is filed under the byte where its word starts.
pub type Answers = Map<Int, Answer>
