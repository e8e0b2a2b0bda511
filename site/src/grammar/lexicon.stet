// Looks words up: which verb a word is a form of, and which pronouns are attached to it.
import ./accents
import ./conjugation { Person, Tense, Verb }
import ./verb_list { verbs }

pub data Form {
  verb: Frozen<Verb>,
  tense: Tense,
  person: Person,
  // The word is this form only if an accent was left off, as in "tenes".
  lacks_accent: Bool = false,
}

// Whether the form is only ever said to vos or tú.
pub fn Form.is_familiar(self) -> Bool { @person is :vos | :tu }

// An infinitive or a gerund, with whatever is attached to it.
pub data Infinitive {
  verb: Frozen<Verb>,
  bare: Text,
  pronouns: Pronouns,
  lacks_accent: Bool = false,
}

pub data Command { form: Form, pronouns: Pronouns }

// The pronouns at the end of a verb. In "mandámelo", "me" comes first and "lo" second.
pub data Pronouns { first: Text = "", second: Text = "" }

pub fn Pronouns.text(self) -> Text { @first + @second }

pub const direct_pronouns: List<Text> = ["lo", "la", "los", "las"]
const personal_pronouns: List<Text> = ["me", "te", "se", "nos"]
pub const object_pronouns: List<Text> = personal_pronouns + ["le", "les"] + direct_pronouns

const endings: List<Pronouns> = object_pronouns.map(first => Pronouns { first })
  + personal_pronouns.flat_map(first => direct_pronouns.map(second => Pronouns { first, second }))

// Every word is tried against these, so they're joined only once.
const spelled_endings = endings.map(pronouns => (pronouns.text(), pronouns))

// Every lookup takes a word in lower case.
pub type Lexicon {
  forms: Map<Text, List<Form>> = Map(),
  participles: Map<Text, Frozen<Verb>> = Map(),
  // These two are filed without accents, since attaching a pronoun adds or removes one.
  commands: Map<Text, List<Form>> = Map(),
  infinitives: Map<Text, Infinitive> = Map(),
}

pub fn Lexicon.new(added: [Verb] = []) -> Lexicon {
  var lexicon = Lexicon {}
  for verb in verbs { lexicon.add(Frozen.of(verb)) }
  for verb in added { lexicon.add(Frozen.of(verb)) }

  lexicon.add_hasty_spellings()
  lexicon
}

fn Lexicon.add(edit self, verb: Frozen<Verb>) {
  for tense in Tense.all {
    for person in Person.all {
      word = verb.form(tense, person) else continue
      form = Form { verb, tense, person }
      @forms.get_or_insert(word, []).push(form)
      if tense == :command {
        @commands.get_or_insert(accents.unaccented(word), []).push(form)
      }
    }
  }

  colloquial = Form { verb, tense: :subjunctive, person: :vos }
  @forms.get_or_insert(verb.colloquial_subjunctive(), []).push(colloquial)

  // An added verb doesn't take a participle or a gerund from one that was here first.
  _ = @participles.get_or_insert(verb.past_participle(), verb)
  for bare in [verb.infinitive, verb.gerund()] {
    _ = @infinitives.get_or_insert(bare, Infinitive { verb, bare, pronouns: Pronouns {} })
  }
}

// Files each form for vos or tú again without its accent, along with anyone else's form that's then
// spelled the same, since "envia" may be "envía" as well as "enviá".
fn Lexicon.add_hasty_spellings(edit self) {
  var hasty = Map<Text, List<Form>>()
  for spelling, forms in @forms {
    word = accents.unaccented(spelling)
    if word == spelling or word is "se" | "esta" { continue }
    for form in forms {
      // "Avisas" already says what "avisás" does, but "avisaras" isn't the tense of "avisarás".
      if @forms_of(word).any(other => other.verb == form.verb and other.tense == form.tense) {
        continue
      }

      hasty.get_or_insert(word, []).push(Form { ..form, lacks_accent: true })
    }
  }

  for word, forms in hasty {
    if forms.any(form => form.is_familiar()) { @forms.get_or_insert(word, []).extend(forms) }
  }
}

// Every conjugated form that's spelled this way.
pub fn Lexicon.forms_of(self, word: Str) -> List<Form> { @forms.get(word) else [] }

pub fn Lexicon.participle(self, word: Str) -> Frozen<Verb>? { @participles.get(word) }

// Every way to read the word as a command with pronouns attached.
pub fn Lexicon.commands_in(self, word: Str) -> List<Command> {
  var found = List<Command>(), hasty = List<Command>()
  for (host, pronouns) in splits(word) {
    for form in @commands.get(host) else [] {
      bare = form.verb.form(:command, form.person) else panic("only real commands are filed")
      if is_spelling_of(word, bare, pronouns) {
        found.push(Command { form, pronouns })
      } else if word == accents.unaccented(word) {
        hasty.push(Command { form: Form { ..form, lacks_accent: true }, pronouns })
      }
    }
  }

  if hasty.is_empty() { return found }
  likelier = found.map(command => command.form) + @forms_of(word)
  found + hasty.filter(it => not likelier.any(form => form.verb.may_rule_out(it.form.verb)))
}

pub fn Lexicon.infinitive(self, word: Str) -> Infinitive? {
  if @infinitives.get(word) is some(found) { return found }
  for (host, pronouns) in splits(word) {
    found = @infinitives.get(host) else continue
    if is_spelling_of(word, found.bare, pronouns) { return Infinitive { ..found, pronouns } }
    if pronouns.first is "te" | "lo" | "la" and word == accents.unaccented(word) {
      return Infinitive { ..found, pronouns, lacks_accent: true }
    }
  }

  none
}

pub fn Lexicon.is_from_added_verb(self, word: Str) -> Bool {
  @forms_of(word).any(form => form.verb.is_added)
    or @commands_in(word).any(command => command.form.verb.is_added)
    or (@infinitive(word) is some(infinitive) and infinitive.verb.is_added)
}

// The stress is all that tells "avisame" from "avísame", so it has to match. A needless accent, as
// in "avisáme", does no harm.
fn is_spelling_of(word: Str, verb: Str, pronouns: Pronouns) -> Bool {
  accents.sound_alike(word, accents.attach(verb, pronouns.text()))
}

// Each way to cut pronouns off the end of the word, with what's left and without its accents.
fn splits(word: Str) -> List<(Text, Pronouns)> {
  bare = accents.unaccented(word)
  var found = List<(Text, Pronouns)>()
  for (spelling, pronouns) in spelled_endings {
    if bare.strip_suffix(spelling) is some(host) { found.push((host, pronouns)) }
  }

  found
}
