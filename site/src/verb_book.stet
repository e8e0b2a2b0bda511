// The saved list of added verbs, and the words that the page knows with them.
import storage
import ./added_verbs { AddedVerbs, Refusal }
import ./grammar/lexicon { Lexicon }
import ./grammar/models { Model }
import ./verb_lines { RefusedLine }

// They're saved as the lines that people share. So if one is damaged, or its verb comes to be
// built in, the others still load.
live saved = storage.slot("verbs", Text(""))

pub live added = verb_lines.read(@saved.value)
pub live known_words = Lexicon(@added.conjugated())

fn change<R: Owned>(make_change: pure fn(edit AddedVerbs) -> R) -> R {
  @saved.change(lines => {
    var newest = verb_lines.read(lines)
    outcome = make_change(edit newest)
    lines = verb_lines.write(newest)
    outcome
  })
}

pub fn add(infinitive: Str, model: Model) -> Refusal? { change(it => it.add(infinitive, model)) }
pub fn remodel(infinitive: Str, model: Model) { change(it => it.remodel(infinitive, model)) }
pub fn remove(infinitive: Str) { change(it => it.remove(infinitive)) }

// Returns how many verbs were added, and the lines that weren't.
pub fn paste(text: Str) -> (Int, List<RefusedLine>) {
  change(it => {
    size_before = it.models.size
    refused = verb_lines.paste(edit it, text)
    (it.models.size - size_before, refused)
  })
}
