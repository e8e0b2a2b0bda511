// Gives a converted word the capitals of the word that it replaces.
import unicode
import ./context { Context }
import ./letters { is_word_letter }
import ./meaning { Meaning }
import ./word_classes { is_usted }

pub fn is_all_capitals(typed: Str) -> Bool { typed == unicode.upper(typed) }

pub fn as_typed(meanings: [Meaning], typed: Str, context: Context) -> List<Meaning> {
  meanings.map(it => Meaning { ..it, forms: it.forms.map(form => styled(form, typed, context)) })
}

fn styled(form: Str, typed: Str, context: Context) -> Text {
  if form == context.word() { return typed }
  if is_all_capitals(typed) { return unicode.upper(form) }

  is_only_polite = is_usted(context.word()) and not context.expects_capital()
  if typed.first_chars(1) == unicode.lower(typed.first_chars(1)) or is_only_polite { return form }
  (marks, letters) = unicode.split_prefix_where(form, letter => not is_word_letter(letter))
  marks + unicode.upper(letters.first_chars(1)) + letters[letters.first_chars(1).size..]
}
