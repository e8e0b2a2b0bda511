import ./context { Context, Token, tokens }
import ./meaning { Meaning, distinct }
import ./spans { scan }

// Looks at the word that follows a ^ in the sentence, and spells out each of its meanings.
pub fn meanings_at(sentence: Str, find: fn(Str, Context) -> List<Meaning>) -> List<Text> {
  message = sentence.replace("^", "")
  words = tokens(message, scan(message))
  context = Context(words, sentence.find('^') else 0)
  distinct(find(context.word(), context)).map(meaning => {
    "{meaning.forms.vos}/{meaning.forms.tu}/{meaning.forms.usted}"
  })
}
