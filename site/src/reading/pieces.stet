// Reads a message, and finds every word that may address its reader.
import ../grammar/gender { Gender }
import ../grammar/lexicon { Lexicon }
import ./capitals
import ./context { Context, Token, lookup_key, tokens }
import ./doubts { doubt_about, doubt_in_spelling, needs_an_answer }
import ./hunches
import ./meaning { Meaning, distinct }
import ./mention { Mention, suited_to }
import ./other_gender
import ./pronouns
import ./prose
import ./spans { Span, scan }
import ./te
import ./unlisted
import ./verbs

pub data Piece { span: Span, mention: Mention?, is_unlisted_verb: Bool = false }

pub fn read(lexicon: Lexicon, message: Str, gender: Gender = :not_said) -> List<Piece> {
  claim result.map(piece => piece.span) == scan(message)
  claim every piece in result { is_cautious(lexicon, piece) }
  claim every piece in result { heeds_gender(lexicon, message, piece, gender) }

  spans = scan(message)
  words = tokens(message, spans)
  spans.map(span => {
    mention = mention_in(lexicon, span, words, gender)
    if span.kind != :word or mention is not none { return Piece { span, mention } }

    context = Context(words, span.start)
    Piece {
      span,
      mention,
      is_unlisted_verb: unlisted.looks_familiar(lexicon, context)
        or other_gender.is_on_unlisted_verb(lexicon, context, gender),
    }
  })
}

// The words in what's only guessed to be code or a quotation, as they'd have been read in prose.
pub fn read_guesses(lexicon: Lexicon, spans: [Span], gender: Gender) -> List<Piece> {
  if spans.all(span => span.guess is none) { return [] }

  opened = prose.as_prose(spans)
  words = tokens(prose.text_of(opened), opened)
  opened
    .filter(span => span.kind == :word and span.guess is not none)
    .map(span => Piece { span, mention: mention_in(lexicon, span, words, gender) })
}

pub spec fn is_cautious(lexicon: Lexicon, piece: Piece) -> Bool {
  word = lookup_key(piece.span.text)
  if piece.mention is some(mention) {
    piece.span.kind == :word
      and is_listed(lexicon, word)
      and (mention.doubt is not none or not needs_an_answer(lexicon, word))
      and if doubt_in_spelling(lexicon, word) is none {
        not mention.is_set_aside
      } else {
        mention.doubt is not none
      }
  }
}

pub spec fn heeds_gender(lexicon: Lexicon, message: Str, piece: Piece, gender: Gender) -> Bool {
  suits_gender(lexicon, piece, tokens(message, scan(message)), gender)
}

// Only a man's or a woman's "te" is presumed, and only to have that gender. A "lo" that may be a
// woman is a question, and any answer to it is that it's her.
spec fn suits_gender(lexicon: Lexicon, piece: Piece, words: [Token], gender: Gender) -> Bool {
  may_be_her = gender == :woman and may_call_her_lo(lexicon, piece.span, words)
  mention = piece.mention else return not may_be_her
  is_asked = mention.doubt is not none
    and not mention.is_set_aside
    and mention.in_other_gender.is_empty()
    and mention.before_verb_was_added.is_empty()
    and mention.meanings is [only]
    and only.gender == :man
  mention.gender == gender
    and (is_asked or not may_be_her)
    and if mention.presumed is some(forms) {
      gender != :not_said and mention.meanings.any(it => it.gender == gender and it.forms == forms)
    }
}

pub spec fn may_call_her_lo(lexicon: Lexicon, span: Span, words: [Token]) -> Bool {
  span.kind == :word
    and other_gender.meaning(lexicon, lookup_key(span.text), Context(words, span.start), :woman)
      is not none
}

// Whether the word is a pronoun, or comes from a verb on the list.
pub spec fn is_listed(lexicon: Lexicon, word: Str) -> Bool {
  pronouns.is_pronoun(word)
    or not lexicon.forms_of(word).is_empty()
    or not lexicon.commands_in(word).is_empty()
    or lexicon.infinitive(word) is not none
}

fn mention_in(lexicon: Lexicon, span: Span, words: [Token], gender: Gender) -> Mention? {
  claim is_cautious(lexicon, Piece { span, mention: result })
  claim suits_gender(lexicon, Piece { span, mention: result }, words, gender)

  if span.kind != :word { return none }
  (word, context) = (lookup_key(span.text), Context(words, span.start))
  if other_gender.mention(lexicon, word, span.text, context, gender) is some(found) { return found }

  meanings = meanings_of(lexicon, word, context)
  if meanings.is_empty() { return none }

  possible = capitals.as_typed(distinct(meanings), span.text, context)
  presumed = te.presumed(lexicon, context, possible, gender)
  (doubt, is_set_aside) = doubt_about(lexicon, word, span.text, context, presumed is not none)
  Mention {
    ..suited_to(gender, possible),
    before_verb_was_added: capitals.as_typed(
      te.before_it_was_added(lexicon, context),
      span.text,
      context,
    ),
    presumed,
    doubt,
    is_set_aside,
    leader: hunches.leading_verb(lexicon, context)?.start(),
  }
}

fn meanings_of(lexicon: Lexicon, word: Str, context: Context) -> List<Meaning> {
  claim result.is_empty() or is_listed(lexicon, word)

  if pronouns.is_pronoun(word) { return pronouns.pronoun_meanings(lexicon, word, context) }
  conjugated =
    verbs.conjugated_meanings(lexicon, word, context) + verbs.command_meanings(lexicon, word)

  // "Verte" is both, once verter is added.
  infinitive = lexicon.infinitive(word) else return conjugated
  pronouns.infinitive_meanings(lexicon, infinitive, context) + conjugated
}
