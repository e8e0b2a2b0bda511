// "Informado" takes the gender of whoever is kept informed. The page never changes it, but finds
// each one that's about the reader and doesn't suit the client, to be checked by hand.
import ./conversion { Converted }
import ./grammar/accents { unaccented }
import ./grammar/gender { Gender }
import ./grammar/lexicon { Lexicon, Pronouns, direct_pronouns, object_pronouns }
import ./reading/context { Context, lookup_key, tokens }
import ./reading/prose { text_of }
import ./reading/word_classes { is_article, is_auxiliary, is_link }

// The start of each such word.
pub fn in_wrong_gender(lexicon: Lexicon, words: [Converted], client: Gender) -> Set<Int> {
  wrong = match client {
    :man => "informada"
    :woman => "informado"
    :not_said => return Set()
  }

  suspects = words.filter_map(word => {
    span = word.piece.span
    is_plain_word = span.kind == :word and word.verdict is :plain
    if is_plain_word and span.text.equals_no_case_ascii(wrong) { span.start } else { none }
  })

  if suspects.is_empty() { return Set() }

  spans = words.map(word => word.piece.span)
  all_tokens = tokens(text_of(spans), spans)
  Set.of(suspects.filter(start => {
    pronoun = pronoun_of_mantener(lexicon, Context(all_tokens, start)) else return false
    is_reader(words[spans.partition_point(span => span.start < pronoun)], client)
  }))
}

// An uncertain pronoun that suits the client, as "le" does, counts unless it's left as typed. The
// client's own lo or la counts even where it has no mark, as in "haberla mantenido".
fn is_reader(pronoun: Converted, gender: Gender) -> Bool {
  mention =
    pronoun.piece.mention else return lookup_key(pronoun.text()).ends_with(gender.put_on("lo"))

  match pronoun.verdict {
    :settled(_) | :moot => true
    else => mention.doubt is none
  }
}

// If the word comes straight after a form of mantener, the start of the word that has that verb's
// pronoun.
fn pronoun_of_mantener(lexicon: Lexicon, context: Context) -> Int? {
  // Going by its stem finds it with an accent missing too.
  verb = context.previous()
  if not ["manten", "mantien", "mantuv"].any(stem => unaccented(verb.word()).starts_with(stem)) {
    return none
  }

  // On a command, only a reflexive pronoun is the reader.
  is_reflexive = lexicon.commands_in(verb.word()).any(it => it.pronouns.text() is "te" | "se")
  if is_reflexive or has_pronoun_attached(lexicon, verb.word()) { return verb.start() }
  if verb.word() is "mantener" | "manteniendo" | "mantenido" {
    next = context.next().word()
    return earlier_pronoun(lexicon, verb, next is "a" | "al" or is_article(next))
  }

  if object_pronouns.has(verb.previous().word()) { verb.previous().start() } else { none }
}

// The nearest in the sentence, as in "te vamos, sin falta, a mantener". If an object may follow, as
// in "te pido mantener informado al equipo", only auxiliaries can lead to it.
fn earlier_pronoun(lexicon: Lexicon, verb: Context, may_have_object: Bool) -> Int? {
  var at = verb
  loop {
    at = try at.previous_in_sentence()
    word = at.word()

    // The "la" of "toda la semana" is an article.
    is_pronoun = object_pronouns.has(word)
      and not (direct_pronouns.has(word) and lexicon.forms_of(at.next().word()).is_empty())
    if is_pronoun or has_pronoun_attached(lexicon, word) { return at.start() }
    if may_have_object and not (is_link(word) or is_from_auxiliary(lexicon, word)) { return none }
  }
}

fn has_pronoun_attached(lexicon: Lexicon, word: Str) -> Bool {
  lexicon.infinitive(word) is some(infinitive) and infinitive.pronouns != Pronouns {}
}

fn is_from_auxiliary(lexicon: Lexicon, word: Str) -> Bool {
  lexicon.forms_of(word).any(form => is_auxiliary(form.verb.infinitive))
    or (lexicon.infinitive(word)?.verb else lexicon.participle(word)) is some(verb)
      and is_auxiliary(verb.infinitive)
}
