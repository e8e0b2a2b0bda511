// Added verbs as text, one to a line, as in "tocar" or "forzar like contar".
import unicode
import ./added_verbs { AddedVerbs, Refusal, tidied }
import ./grammar/models { Model }

pub data RefusedLine { key number: Int, text: Text, refusal: Refusal }

pub fn write(added: AddedVerbs) -> Text {
  added.alphabetical()
    .map(((infinitive, model)) => {
      if model == :regular { infinitive } else { "{infinitive} like {model.name}" }
    })
    .join("\n")
}

pub fn read(text: Str) -> AddedVerbs {
  var added = AddedVerbs()
  _ = paste(edit added, text)
  added
}

// Adds the good lines, and returns the others that aren't blank.
pub fn paste(edit added: AddedVerbs, text: Str) -> List<RefusedLine> {
  // A verb that's already there is never altered.
  claim every infinitive, model in old added.models { added.models.get(infinitive) == model }

  var refused = List<RefusedLine>()
  for index, line in text.lines() {
    trimmed = unicode.trim(line)
    if trimmed.is_empty() { continue }
    refusal = if entry(trimmed) is some((infinitive, model)) {
      added.add(infinitive, model) else continue
    } else {
      Refusal.unknown_model
    }

    refused.push(RefusedLine { number: index + 1, text: trimmed, refusal })
  }

  refused
}

// Returns none if the line names a model that doesn't exist.
fn entry(line: Str) -> (Text, Model)? {
  [verb, "like", model] = unicode.words(unicode.lower(line)) else return (tidied(line), :regular)
  (tidied(verb), try Model.from_name(model))
}
