# Vos, Tú or Usted

A Spanish editor that notices when a message mixes ways of addressing its reader, and converts it to
the one that a client expects. "Avisame" becomes "avísame" for Mexico and "avíseme" for a bank.

1. **Write or paste a draft.** Words that address the reader are tinted blue for vos, pink for tú and
   gold for usted. Strays get a red wave, and uncertain words a dotted line.
2. **Choose a client.** The converted message appears beside the draft, which stays as you typed it.
3. **Answer the questions.** A word with a **?** waits for a click. Click any other marked word to see
   its three forms, or to overrule the page.
4. **Copy** the result.

The 157 verbs that it knows are listed below the editor. The draft, your answers and your clients are
kept in the browser, and nothing is sent anywhere.

    stet run --watch    # serves it at http://127.0.0.1:8080
    stet test           # the page tests need Chromium
    stet prove
    stet release        # writes the site to site/dist

It's written in Stet, whose pages are experimental. It has been tried only in Chromium.

## The rules that it keeps

The proofs are about the source code, and about calls that return.

| Rule | Proved | Only tested |
|-|-|-|
| What might be a third person or a noun is never converted without asking. | These change only after an answer that they're about the reader: any word that the lexicon has as another person's form; le, lo, la, se, su and suyo; an infinitive with any pronoun but te; and the words in `lookalikes.stet`. | That the lexicon has the right forms, and that names and impersonal commands such as "véase" are asked about. The lookalikes were listed by hand, so a rare noun may be missing. |
| Quotations, code and verbs outside the list stay exactly as typed. | The message is cut into pieces with nothing lost or added. A piece changes only if it was found to be a word, and is a pronoun or is in the lexicon. | Finding the quotations and the code, and looking words up. |
| Accents are worked out again whenever a pronoun attaches. | Attaching changes no letter but for accents, keeps the stress on the same vowel, and writes an accent only where the word would be misread without it. | The rule for where a word is stressed, which that proof relies on, and that each conversion attaches the right parts. |
| What's known gets converted, and the rest waits. | A word with one meaning and no doubt takes the client's form, and an answer is obeyed. An unanswered word that has a meaning which would be spelled otherwise waits. | Finding a word's meanings, all conjugation, and the hunches about which waiting words to bring up. |
| Strays are marked just when a message is mixed. | The main address leaves the fewest strays, and a tie goes to the client. There are strays just when no one address suits every certain word. | Which addresses each word suits. |
| An answer is about one word. | An answer outlasts an edit only on a word that had it before, with its sentence unchanged up to the end of that word. | That answers do outlast other edits, and finding where the sentence starts. |

What the page draws, saves and copies is only tested.

## Where the brief was silent

- **Spelling alone decides what's asked.** Even "usted puede" asks about "puede". A word that looks
  like a noun or someone else's verb, as in "las pruebas", gets a faint line instead of a question,
  and converts only if you click it.
- **Vos takes Argentina's standard subjunctive,** "puedas". "Podás" is understood, and kept for vos.
- **For usted, "te" is le, lo, la or se.** The page asks unless the verbs around it settle which.
- **A quotation** is anything in «», “”, "" or single quotes, or a line that starts with `>`. One that's
  never closed runs to the end of its paragraph, unless it starts with a single quote.
- **Code** is anything in backticks or fences, an indented block, a line that's plainly a statement,
  and any address, path, flag or identifier, which includes hyphenated words. Other code needs
  backticks.
- **It doesn't correct spelling.** "Tenes" and "digame" are asked about, since they lack an accent.
- **It converts grammar and not tone.** "Che" and "un abrazo" are yours to change, and ustedes is left
  alone. A verb that isn't listed is pointed out if its ending gives it away, as with "deployá", but
  "deployalo" isn't.

The whole draft is read again at each key. That took about 30 ms for 3,000 characters, and up to
200 ms for 17,000.

## The code

In site/src, `grammar/` conjugates and spells, `reading/` finds what each word may mean, and
`conversion`, `mix`, `questions`, `draft` and `clients` hold the rest of the rules. The state is in
`editor` and `client_book`, and `views/` draws it. To add a verb, put it in `grammar/verb_list.stet`, and
put any of its vos or tú forms that's also a noun in `grammar/lookalikes.stet`.

The page uses Stet's look, icons, dialogs, menus, toasts and data table. It leaves these parts:

- **code_view's CodeField** edits code, and its marks have no kinds, where the draft needs a color for
  each address.
- **diff_view** shows changes, but has no way to click a word and answer for it.
- **tabs** can't hold a list of clients that drives both sheets, since it's tied to one panel.
- **floating and tooltips** would cover the sentence that's being asked about, so the question is on a
  card under the message.
