// What a conjugated verb may mean, with or without pronouns attached.
import ../grammar/accents
import ../grammar/address { Forms, conjugate, shared }
import ../grammar/lexicon { Command, Form, Lexicon, object_pronouns }
import ./context { Context }
import ./meaning { Meaning }

// The likeliest meaning comes first.
pub fn conjugated_meanings(lexicon: Lexicon, word: Str, context: Context) -> List<Meaning> {
  var forms = lexicon.forms_of(word).filter(could_address_reader)
  if rules_out_command(context) {
    statements = forms.filter(form => form.tense != :command)
    forms.retain(form => {
      form.tense != :command or not statements.any(other => other.verb.may_rule_out(form.verb))
    })
  }

  forms.sort_by(form => form.tense != :command)
  forms.map(form => conjugated_meaning(form, word))
}

// Nobody says "está" as a command without a pronoun.
fn could_address_reader(form: Form) -> Bool {
  form.person is :vos | :tu | :third
    and not (form.tense == :command and form.verb.infinitive == "estar")
}

// A command has its pronouns after it, and takes the subjunctive to say no.
pub fn rules_out_command(context: Context) -> Bool {
  previous = context.previous()
  match previous.word() {
    "no" | "nunca" | "ni" | "si" | "cuando" | "yo" | "ya" | "qué" | "cómo" | "cuándo" => true
    "que" => previous.previous().word() != "así"
    else => object_pronouns.has(previous.word())
  }
}

fn conjugated_meaning(form: Form, word: Str) -> Meaning {
  var forms = conjugate(form.verb, form.tense) else panic("a tense has all three forms or none")

  // Someone who writes "podás" keeps it.
  if form.person == :vos and word != forms.vos and word != accents.unaccented(forms.vos) {
    forms.vos = form.verb.colloquial_subjunctive()
  }

  gloss = "{form.verb.infinitive}, {form.tense.label}"
  Meaning { gloss, forms, lacks_accent: form.lacks_accent }
}

pub fn command_meanings(lexicon: Lexicon, word: Str) -> List<Meaning> {
  var meanings = List<Meaning>()
  for command in lexicon.commands_in(word) {
    verb = command.form.verb
    bare = conjugate(verb, :command) else panic("a tense has all three forms or none")
    for (detail, pronouns) in pronoun_forms(command) {
      // A needless accent, as in "avisáme", isn't corrected.
      forms = bare.attach(pronouns).map(form => {
        if accents.sound_alike(form, word) { word } else { form }
      })

      gloss = "{verb.infinitive}, command {detail}"
      meanings.push(Meaning { gloss, forms, lacks_accent: command.form.lacks_accent })
    }
  }

  meanings
}

// Only a reflexive pronoun changes with the address. In "dígaselo" the "se" is someone else, and in
// "lléveselo" it's the reader, which their spelling doesn't show.
fn pronoun_forms(command: Command) -> List<(Text, Forms)> {
  (first, second) = (command.pronouns.first, command.pronouns.second)
  reflexive = ("done to oneself", shared("te{second}", "se{second}"))
  unchanged = shared(command.pronouns.text(), command.pronouns.text())
  for_another = ("done for someone else", unchanged)
  match (first, command.form.is_familiar()) {
    ("te", true) => [reflexive]
    ("te", false) => []
    ("se", true) => if second.is_empty() { [] } else { [for_another] }
    ("se", false) => if second.is_empty() { [reflexive] } else { [for_another, reflexive] }
    else => [("with “{command.pronouns.text()}”", unchanged)]
  }
}
