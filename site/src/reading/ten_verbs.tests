import ../grammar/helpers as grammar { known_words }
import ./context { tokens }
import ./spans { scan }

// What the strict search and the loose one say of the message's first word.
fn searches(message: Str) -> (Bool, Bool) {
  words = tokens(message, scan(message))
  (is_object_of_one(known_words, Context(words, 0)), is_near_one(known_words, Context(words, 0)))
}

test "both searches find a pronoun's own verb, and neither finds another sentence's" {
  expect searches(each("lo llamo", "lo voy a llamar", "la acabo de llamar")) == (true, true)
  expect searches("lo veo. Voy a llamar") == (false, false)
}

test "only the strict search goes on into what reads as a new sentence" {
  expect searches(each("LO\nESPERO", "Lo\nVoy a llamar")) == (true, false)
}

test "only the loose search gets past an aside, or finds a verb that isn't the pronoun's" {
  message =
    each("lo vamos, sin falta, a llamar", "lo re esperamos", "lo llamás", "lo mejor es esperar")
  expect searches(message) == (false, true)
}
