import ./spans { scan }

// What each way of finding a name after a title says of the last word.
fn after_title(message: Str) -> (Bool, Bool) {
  words = tokens(message, scan(message))
  context = Context(words, words[words.size - 1].start)
  (context.may_be_surname(), context.loosely_follows_title())
}

test "the two ways of finding a name after a title agree only on the usual spelling" {
  expect after_title("Sra. Olarte") == (true, true)
  expect after_title(each("Sra.\nOlarte", "Sr./Sra. Olarte")) == (true, false)
  expect after_title(each("Sra. olarte", "Sra: Olarte", "Sra\nOlarte")) == (false, true)
  expect after_title(each("Sra Olarte", "Sra., Olarte", "Sra.\n\nOlarte")) == (false, false)
}
