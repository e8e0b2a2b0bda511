// The verbs that a writer has taught the page, and why one may be refused.
import unicode
import ./grammar/accents
import ./grammar/conjugation { Verb }
import ./grammar/models { Model }
import ./grammar/verb_list { verbs }

const most_verbs = 300

pub type Refusal =
  | not_a_word
  | wrong_size
  | wrong_ending
  | built_in
  | already_added
  | full
  | misfit
  | unknown_model

pub table Refusal.reason(self) -> Str {
  :not_a_word    => "An infinitive is one word, of Spanish letters only."
  :wrong_size    => "An infinitive has from 4 to 30 letters."
  :wrong_ending  => "An infinitive ends in -ar, -er or -ir."
  :built_in      => "That verb is already built in."
  :already_added => "That verb has already been added."
  :full          => "No more than 300 verbs can be added."
  :misfit        => "That model doesn't fit this verb."
  :unknown_model => "That isn't one of the models."
}

// Drops capitals, outer spaces and a final -se.
pub fn tidied(typed: Str) -> Text {
  unicode.nfc(unicode.lower(unicode.trim(typed))).trim_suffix("se")
}

fn is_spanish(letter: Char) -> Bool {
  letter is 'a'..='z' | 'ñ' | 'á' | 'é' | 'í' | 'ó' | 'ú' | 'ü'
}

fn is_built_in(infinitive: Str) -> Bool { verbs.any(verb => verb.infinitive == infinitive) }

spec fn may_be_added(infinitive: Str, model: Model) -> Bool {
  infinitive.char_list().all(is_spanish)
    and 4 <= infinitive.char_count() <= 30
    and (infinitive.ends_with("ar") or infinitive.ends_with("er") or infinitive.ends_with("ir"))
    and not is_built_in(infinitive)
    and model.fits(infinitive)
}

// Each infinitive has its model.
pub type AddedVerbs { pub readonly models: Map<Text, Model> }
  claim @models.size <= 300
  claim every infinitive, model in @models { may_be_added(infinitive, model) }

pub fn AddedVerbs.new() -> AddedVerbs { AddedVerbs { models: Map() } }

pub fn AddedVerbs.refusal(self, infinitive: Str, model: Model) -> Refusal? {
  claim (result is none)
    == (may_be_added(infinitive, model) and not @models.has(infinitive) and @models.size < 300)

  if not infinitive.char_list().all(is_spanish) { return :not_a_word }
  if is_built_in(infinitive) { return :built_in }
  if not (4 <= infinitive.char_count() <= 30) { return :wrong_size }
  if not ["ar", "er", "ir"].any(ending => infinitive.ends_with(ending)) { return :wrong_ending }
  if @models.has(infinitive) { return :already_added }
  if not model.fits(infinitive) { return :misfit }
  if @models.size >= most_verbs { :full } else { none }
}

// Returns the reason if the verb wasn't added.
pub fn AddedVerbs.add(edit self, infinitive: Str, model: Model) -> Refusal? {
  claim result == (old self).refusal(infinitive, model)
  claim if result is none { @models.get(infinitive) == model } else { identical(self, old self) }
  claim every other: Text {
    other == infinitive or @models.get(other) == (old @models).get(other)
  }

  if @refusal(infinitive, model) is some(refusal) { return refusal }
  @models[infinitive] = model
  none
}

pub fn AddedVerbs.remodel(edit self, infinitive: Str, model: Model) {
  claim every other: Text { @models.has(other) == (old @models).has(other) }
  claim every other: Text {
    other == infinitive or @models.get(other) == (old @models).get(other)
  }

  if @models.has(infinitive) and model.fits(infinitive) { @models[infinitive] = model }
}

pub fn AddedVerbs.remove(edit self, infinitive: Str) {
  claim not @models.has(infinitive)
  claim every other: Text {
    other == infinitive or @models.get(other) == (old @models).get(other)
  }

  @models.swap_remove(infinitive)
}

pub fn AddedVerbs.alphabetical(self) -> List<(Text, Model)> {
  @models
    .map((infinitive, model) => (infinitive, model))
    .sorted_by(entry => (sort_key(entry.0), entry.0))
}

// Ñ comes between n and o, and other marks make no difference.
fn sort_key(word: Str) -> Text {
  accents.unaccented(word).replace("ü", "u").replace("ñ", "n~")
}

pub fn AddedVerbs.conjugated(self) -> List<Verb> {
  @alphabetical().map(((infinitive, model)) => {
    model.verb(infinitive) else panic("a verb is added only with a model that fits")
  })
}

pub proof fn removing_undoes_adding(before: AddedVerbs, infinitive: Str, model: Model) {
  require before.refusal(infinitive, model) is none
  claim added_and_removed(before, infinitive, model).models == before.models
}

spec fn added_and_removed(before: AddedVerbs, infinitive: Str, model: Model) -> AddedVerbs {
  var after = before
  _ = after.add(infinitive, model)
  after.remove(infinitive)
  after
}
