// Reads a message, and finds every word that may address its reader.
import unicode
import ../grammar/address { Forms }
import ../grammar/gender { Gender }
import ../grammar/lexicon { Lexicon }
import ./context { Context, Token, lookup_key, tokens }
import ./doubts { Doubt, doubt_in_context, doubt_in_spelling, needs_an_answer }
import ./hunches
import ./letters { is_word_letter }
import ./meaning { Meaning, distinct }
import ./other_gender
import ./pronouns
import ./prose
import ./spans { Span, scan }
import ./te
import ./unlisted
import ./verbs
import ./word_classes { is_usted }

// A word that addresses the reader, or may. The forms of its meanings have the word's own capitals.
pub data Mention {
  meanings: List<Meaning>,
  // These aren't offered to a client of this gender, or now that a verb has been added, but an
  // answer from before still stands.
  earlier_meanings: List<Meaning>,
  // The client's.
  gender: Gender,
  // What the client's gender makes of a "te", unless there's a doubt or an answer.
  presumed: Forms?,
  doubt: Doubt?,
  // It's in doubt wherever it stands, and the words around it suggest that it isn't the reader.
  is_set_aside: Bool,
  // The start of the verb whose answer goes for this word too.
  leader: Int?,
}

pub fn Mention.meanings_chosen_by(self, answer: Forms) -> List<Meaning> {
  (@meanings + @earlier_meanings).filter(meaning => meaning.is_chosen_by(answer))
}

// An answer is kept as it was clicked, and its lo or la follows whichever client is chosen.
pub fn Mention.for_client(self, forms: Forms) -> Forms {
  is_opposite = @meanings_chosen_by(forms).any(meaning => meaning.gender.is_opposite_of(@gender))
  if is_opposite { Forms { ..forms, usted: @gender.put_on(forms.usted) } } else { forms }
}

// Whether the word as it's typed may give the reader the wrong gender.
pub fn Mention.has_other_gender(self) -> Bool {
  @meanings.any(meaning => meaning.gender.is_opposite_of(@gender))
}

pub data Piece { span: Span, mention: Mention?, is_unlisted_verb: Bool = false }

pub fn read(lexicon: Lexicon, message: Str, gender: Gender = :not_said) -> List<Piece> {
  claim result.map(piece => piece.span) == scan(message)
  claim every piece in result { is_cautious(lexicon, piece) }
  claim every piece in result { heeds_gender(lexicon, message, piece, gender) }

  spans = scan(message)
  words = tokens(message, spans)
  spans.map(span => {
    mention = mention_in(lexicon, span, words, gender)
    if span.kind != :word or mention is not none { return Piece { span, mention } }

    context = Context(words, span.start)
    Piece {
      span,
      mention,
      is_unlisted_verb: unlisted.looks_familiar(lexicon, context)
        or other_gender.is_on_unlisted_verb(lexicon, context, gender),
    }
  })
}

// The words in what's only guessed to be code or a quotation, as they'd have been read in prose.
pub fn read_guesses(lexicon: Lexicon, spans: [Span], gender: Gender) -> List<Piece> {
  if spans.all(span => span.guess is none) { return [] }

  opened = prose.as_prose(spans)
  words = tokens(prose.text_of(opened), opened)
  opened
    .filter(span => span.kind == :word and span.guess is not none)
    .map(span => Piece { span, mention: mention_in(lexicon, span, words, gender) })
}

pub spec fn is_cautious(lexicon: Lexicon, piece: Piece) -> Bool {
  word = lookup_key(piece.span.text)
  if piece.mention is some(mention) {
    piece.span.kind == :word
      and is_listed(lexicon, word)
      and (mention.doubt is not none or not needs_an_answer(lexicon, word))
      and if doubt_in_spelling(lexicon, word) is none {
        not mention.is_set_aside
      } else {
        mention.doubt is not none
      }
  }
}

pub spec fn heeds_gender(lexicon: Lexicon, message: Str, piece: Piece, gender: Gender) -> Bool {
  suits_gender(lexicon, piece, tokens(message, scan(message)), gender)
}

// Only a man's or a woman's "te" is presumed, and only to have that gender. A "lo" that may be a
// woman is a question, and any answer to it is that it's her.
spec fn suits_gender(lexicon: Lexicon, piece: Piece, words: [Token], gender: Gender) -> Bool {
  may_be_her = gender == :woman and may_call_her_lo(lexicon, piece.span, words)
  mention = piece.mention else return not may_be_her
  is_asked = mention.doubt is not none
    and not mention.is_set_aside
    and mention.earlier_meanings.is_empty()
    and mention.meanings is [only]
    and only.gender == :man
  mention.gender == gender
    and (is_asked or not may_be_her)
    and if mention.presumed is some(forms) {
      gender != :not_said and mention.meanings.any(it => it.gender == gender and it.forms == forms)
    }
}

pub spec fn may_call_her_lo(lexicon: Lexicon, span: Span, words: [Token]) -> Bool {
  span.kind == :word
    and other_gender.meaning(lexicon, lookup_key(span.text), Context(words, span.start), :woman)
      is not none
}

// Whether the word is a pronoun, or comes from a verb on the list.
pub spec fn is_listed(lexicon: Lexicon, word: Str) -> Bool {
  pronouns.is_pronoun(word)
    or not lexicon.forms_of(word).is_empty()
    or not lexicon.commands_in(word).is_empty()
    or lexicon.infinitive(word) is not none
}

fn mention_in(lexicon: Lexicon, span: Span, words: [Token], gender: Gender) -> Mention? {
  claim is_cautious(lexicon, Piece { span, mention: result })
  claim suits_gender(lexicon, Piece { span, mention: result }, words, gender)

  if span.kind != :word { return none }
  (word, context) = (lookup_key(span.text), Context(words, span.start))
  if other_gender.meaning(lexicon, word, context, gender) is some(meaning) {
    return Mention {
      meanings: all_styled([meaning], span.text, context),
      earlier_meanings: [],
      gender,
      presumed: none,
      doubt: :third_person,
      is_set_aside: word == "la" and hunches.sets_aside_as_article(lexicon, context),
      leader: none,
    }
  }

  meanings = meanings_of(lexicon, word, context)
  if meanings.is_empty() { return none }

  possible = all_styled(distinct(meanings), span.text, context)
  presumed = te.presumed(lexicon, context, possible, gender)

  // "TE ESPERO" is shouted, and isn't a name.
  is_shouted = presumed is not none and span.text == unicode.upper(span.text)
  in_spelling = doubt_in_spelling(lexicon, word)
  Mention {
    meanings: possible.filter(meaning => not meaning.gender.is_opposite_of(gender)),
    earlier_meanings: possible.filter(meaning => meaning.gender.is_opposite_of(gender))
      + all_styled(te.before_it_was_added(lexicon, context), span.text, context),
    gender,
    presumed,
    doubt: if in_spelling is none {
      doubt_in_context(word, context, is_shouted)
    } else {
      in_spelling
    },
    is_set_aside: in_spelling is not none and hunches.sets_aside(lexicon, context),
    leader: hunches.leading_verb(lexicon, context)?.start(),
  }
}

fn meanings_of(lexicon: Lexicon, word: Str, context: Context) -> List<Meaning> {
  claim result.is_empty() or is_listed(lexicon, word)

  if pronouns.is_pronoun(word) { return pronouns.pronoun_meanings(lexicon, word, context) }
  conjugated =
    verbs.conjugated_meanings(lexicon, word, context) + verbs.command_meanings(lexicon, word)

  // "Verte" is both, once verter is added.
  infinitive = lexicon.infinitive(word) else return conjugated
  pronouns.infinitive_meanings(lexicon, infinitive, context) + conjugated
}

fn all_styled(meanings: [Meaning], typed: Str, context: Context) -> List<Meaning> {
  meanings.map(it => Meaning { ..it, forms: it.forms.map(form => styled(form, typed, context)) })
}

// Writes a form the way that the word it replaces was typed.
fn styled(form: Str, typed: Str, context: Context) -> Text {
  if form == context.word() { return typed }
  if typed == unicode.upper(typed) { return unicode.upper(form) }

  is_only_polite = is_usted(context.word()) and not context.expects_capital()
  if typed.first_chars(1) == unicode.lower(typed.first_chars(1)) or is_only_polite { return form }
  (marks, letters) = unicode.split_prefix_where(form, letter => not is_word_letter(letter))
  marks + unicode.upper(letters.first_chars(1)) + letters[letters.first_chars(1).size..]
}
