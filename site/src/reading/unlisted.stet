// Spots verbs that aren't on the list by their endings, so that the writer can check them by hand.
import ../grammar/lexicon { Lexicon }
import ./context { Context }

pub fn looks_familiar(lexicon: Lexicon, context: Context) -> Bool {
  word = context.word()
  if context.is_name() or word.char_count() < 4 or is_never_a_verb(word) { return false }
  if not lexicon.forms_of(word).is_empty() { return false }

  is_future = ["ará", "erá", "irá", "drá"].any(ending => word.ends_with(ending))
  follows_subject = context.previous().word() is "vos" | "tú" | "te"
    and word.ends_with("s")
    and not word.ends_with("os")
  follows_subject
    or ["ás", "és", "ís", "aste", "iste"].any(ending => word.ends_with(ending))
    or (word.ends_with("á") and not is_future)
}

fn is_never_a_verb(word: Str) -> Bool {
  word is "además" | "atrás" | "demás" | "detrás" | "jamás" | "quizás" | "quizá" | "compás" | "allá"
    | "ojalá" | "mamá" | "papá" | "sofá" | "después" | "través" | "interés" | "inglés" | "francés"
    | "portugués" | "japonés" | "revés" | "estrés" | "cortés" | "exprés" | "país" | "contraste"
    | "desgaste" | "chiste" | "triste" | "existe" | "consiste" | "insiste" | "persiste" | "asiste"
    | "andrés" | "inés" | "nicolás" | "antes" | "entonces" | "mientras"
}
