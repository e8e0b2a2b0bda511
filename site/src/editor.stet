// The state of the editor, and all that follows from it.
import storage
import ./client_book
import ./conversion { convert }
import ./draft { Draft }
import ./grammar/lexicon { Lexicon }
import ./mix { main_address, usage }
import ./samples { Sample }

var known_words = Lexicon()

live saved = storage.slot("draft", Draft { text: Sample.mixed.text })

pub live target = client_book.chosen.address
pub live text = @saved.value.text
pub live answers = @saved.value.answers
pub live words = convert(@known_words, @text, @target, @answers)
pub live usages = @words.filter_map(word => usage(word.piece, @answers))
pub live prevailing = main_address(@usages, @target)

pub live strays =
  @words.filter(word => usage(word.piece, @answers)?.strays_from(@prevailing) else false)

pub fn write(typed: Str) { @saved.change(it => it = it.edited(typed)) }
