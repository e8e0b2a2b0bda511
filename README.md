# Vos, Tú or Usted

A Spanish editor that notices when a message mixes ways of addressing its reader, and converts it to
the one that a client expects. "Avisame" becomes "avísame" for Mexico and "avíseme" for a bank.

1. **Write or paste a draft.** Words that address the reader are tinted blue for vos, pink for tú and
   gold for usted. Strays get a red wave, and uncertain words a dotted line.
2. **Choose a client.** The converted message appears beside the draft, which stays as you typed it.
3. **Answer the questions.** A word with a **?** waits for a click. Click any other marked word to see
   its three forms, or to overrule the page.
4. **Check by hand** any words that are named for that under the message. While there are some,
   neither sheet has a tick, and "All in …" says how many, counting each time a word appears.
5. **Copy** the result. It warns of any questions that wait, and of any words to check by hand.

The 157 verbs that are built in are listed below the editor, and you can [add your own](#your-own-verbs).
The draft, your answers, your clients and your verbs are kept in the browser, and nothing is sent
anywhere.

    stet run --watch    # serves it at http://127.0.0.1:8080
    stet test           # the page tests need Chromium
    stet prove
    stet release        # writes the site to site/dist

It's written in Stet, whose pages are experimental. It has been tried only in Chromium.

## A man or a woman

In "Edit clients", an usted client can be a man, a woman or not said, which its button shows. New
clients and those saved earlier are "not said". The rest of this is only for a man or a woman in usted,
and *the ten verbs* are acompañar, atender, ayudar, contactar, escuchar, esperar, invitar, llamar,
mantener and saludar.

- **With the ten verbs, "te" becomes "lo" for him or "la" for her,** attached or not, if it could only
  have been lo, la or le. A click still overrules that.
- **It still asks** if the verb's next word is el, la, los, las, un, una, unos or unas, since "te llamo
  un taxi" needs "le". It also asks if the word might be code, a noun or a name, or is missing its
  accent. A word that's all in capitals, as in "TE ESPERO", isn't taken for a name here.
- **No question about "te" offers the other gender,** and an answer of lo or la follows the chosen
  client. For "not said", it's as it was clicked.
- **In a draft that's already in usted, the other gender's lo or la is asked about** with the ten verbs,
  since "lo llamo" may be about Juan. Once you've said that it's the reader, it's "la" for any woman and
  "lo" for any man, and as typed for "not said". In what's only guessed to be code or a quotation, it's
  named to check by hand. A "le" suits both, and stays.
- **Such a pronoun is looked for widely:** after "al", behind other verbs ("lo acabo de llamar") and with
  an accent missing ("lo llamare", "esperandolo"). A woman's "lo" never gets just the faint line. A
  man's "la" does if it follows a preposition, a verb or "toda", and may come before a noun, as in
  "gracias por la ayuda".
- **A woman's "lo" also asks if one of the ten verbs is among its next two words,** or comes later as an
  infinitive, gerund or participle with no pronoun attached, all within its sentence. That's a "lo" that
  stands alone, or is attached to an infinitive or gerund, and a man's attached "la" asks likewise. So
  "por no haberlo llamado" asks, and so, needlessly, does "lo mejor es esperar".
  - A sentence ends at a blank line. It also ends at `.`, `!`, `?` or a line break, unless it goes on in
    lower case or with a surname after a title.
  - On an unlisted verb, as in "lograrlo contactar", the word is named to check by hand, since it has
    to stay as typed. "Mandártelo" converts as for anyone, since its "te" is the reader.
- **"Informado" for a woman, or "informada" for a man, is named to check by hand** straight after a form of
  mantener whose pronoun is the reader. It stays as typed. A pronoun that's asked about counts once
  you've said that it's the reader, and a "le" or the client's own lo or la unless you leave it as typed.
- **Choosing a client or a gender changes no answer,** so going back gives the same letter. A client
  who's changed to vos or tú gets its gender back with usted.

## Your own verbs

- **Add one** with "Add a verb" beside the table, or from a word that's marked as an unlisted verb,
  which fills in a guess. An infinitive is one word of 4 to 30 Spanish letters that ends in -ar, -er or
  -ir, once capitals, outer spaces and a final -se are dropped. Anything else, a verb that's already
  known, or a 301st is refused with the reason.
- **Choose its model,** and check the forms that are shown before you save. It's regular, or goes like
  one of 15 verbs. A model is offered if both end in the same two letters, and the verb has the vowel
  or the ending that the model changes. Of several such vowels, the stem's last one changes. For enviar
  and continuar, that's an i or a u beside another vowel, as in "vaciar" and "aislar", and last in the
  stem. Spelling follows sound, as in "toque", "venza", "averigüe" and "prohíbe".
- **It's then a listed verb, for every client,** but nobody has checked it against a dictionary. So any
  of its words that ends in unaccented -as or -es ("reservas"), or is a command with a pronoun and no
  written accent ("tocalo"), waits for a click, with only a faint line in places like "las reservas".
  The ordinary words in `unlisted.stet` ("cortés", "descarte") get the faint line at most, as do para,
  sobre, una, unas, nada, tarde and tardes, except where a form in -s
  [always asks](#where-the-brief-was-silent). If two verbs share a spelling and would convert it
  differently, the page asks, and offers both. A built-in verb's word isn't set aside as a likely noun,
  so once vengar is added, "cuando las vengas a ver" gets a question.
- **Adding a verb keeps your answers.** A word that converted unasked converts the same way
  afterwards, or waits for a click, and removing the verb again leaves the letter as it was. So the
  "tu" of "tu seleccionás", which used to become "su", is asked about.
- **Give it another model or remove it** from its row in the table. An answer that no longer fits then
  lapses for good, along with that for a "se" which went with it. "Leave as typed" fits for as long as
  the page knows the word. Built-in verbs can't be changed.
- **Share them** with "Copy my verbs", which copies them in alphabetical order, one to a line, as
  "tocar" or "forzar like contar". "Paste verbs" adds the good lines, skips blank ones, and names each
  other line with its reason. It never alters a verb that's already there.

## Limits

Each of these can put a wrong word in front of a client, under a tick.

- **Only an article straight after the verb shows that "te" needs "le".** So for a woman, "te llama mucho
  la atención" becomes "la llama mucho la atención", and "te mantengo tu precio" goes wrong too.
- **"Te" can become "le" where an Argentine would write lo or la,** as in "te paso a buscar".
- **Only the pronoun follows a client's gender.** "Estimado" stays as typed with no warning, and so do
  the "informado" of "la mantengo bien informado" and a lo or la with any verb but the ten, as in "lo veo".
- **The other gender's pronoun is missed** if its verb is misspelled, ends a pair such as "escribir/llamar",
  is on a later line that starts with a capital, or is far off with a pronoun of its own. A man's "la"
  that stands alone is also missed in "la vamos, sin falta, a llamar", and has only the faint line in
  "cuando llegue la espera Ana".
- **A verb that's spelled like a noun or another word may have only the faint line,** as in "si las pruebas",
  "se las mandas", "cuando llegue firmas", "tu dinos" and "dale clic".
- **A formal letter may stay formal for tú or vos.** The verb has only the faint line in "usted siempre es" and
  "espero que haya recibido", and so has "el suyo". "Lo agrego" and "usted figura" keep their "lo" and
  their verb with no mark. So does "lo acabo de llamar", even if it was answered for a woman.
- **A "tú" with no accent still becomes "su"** before any other adverb ("tu solo dime"), or a command that
  can be a noun ("tu espera").
- **A surname converts unasked** at the start of a sentence, or after an initial or another title ("Sres. Vives").
- **"Vos" is "tú" if its preposition isn't straight before it,** so "con Ana y vos" becomes "con Ana y tú".
- **A needless accent hides a word,** as in "a tí" and "me dás".
- **An unlisted verb has no mark unless its ending gives it away.** So "deployalo" and "generá" have none,
  and nor has one in capitals.
- **Verbs such as "jugar" fit no model,** and a wrong model gives wrong forms. Those in -ír, such as
  "reír", can't be added.
- **A noun that the rules for added verbs miss converts unasked,** as "bebé" does once beber is added,
  unless it follows a word such as "el". And a verb that they take for a noun, as in "si las
  seleccionas" or "Convierte el archivo", has only the faint line.
- **Other code needs backticks, and other quotation needs its marks or `>`.** The page converts the
  arguments in `f(x, tu)`, a pasted message with no `>`, dialogue after a dash, and single quotes that
  span paragraphs.
- **Some prose is taken for code, with no warning.** That's a link's one-word label ("[Registrate](…)"),
  "avisame(si podés)", an indented list whose bullets are "–" or the like, or are followed by a tab, and an
  indented paragraph that holds `>` or `[`, or has a line that starts in lower case or with an emoji.
- **A stray `"` leaves the rest of its paragraph as typed,** or everything up to a later `24"`. In any guess,
  as in "Hola.Te veo", a word that would only have been asked about isn't named, unless it's the other
  gender's lo or la. Nor is an unlisted verb, or "informado".
- **An answer outlasts an edit to another sentence,** even if "Hablé con Ana" is put before "Puede
  venir". A deleted sentence's answer may pass to an identical one.
- **An answer goes, with no notice, at any change to its own sentence,** and an undo doesn't bring it
  back. So a word that you overruled converts again. Typing straight before the sentence's first word
  is such a change, unless you press Enter first.
- **English words aren't detected,** so "uses" converts.
- **No native speaker has read the references.** A noun that's missing from both converts unasked,
  unless it follows a number or a word such as "el".

Removing a client or a verb needs no confirmation, and the interface is in English only.

## The rules that it keeps

Each rule is partly proved and partly tested. The proofs are about the source code, and about calls
that return. No rule is checked at run time. Three gaps apply to them all:

- **The proofs start from what the page has found.** Finding quotations and code, looking words up and
  working out what they may mean are only tested. So are the word lists, and all conjugation.
- **Which uncertain words get a question is mostly only tested.** The others get a faint line and stay as
  typed, and they don't hold back the tick. So a letter with a tick can still have a word in the wrong form.
- **What the page draws, saves and copies is only tested,** including the ticks and Copy's warning.

[Limits](#limits) has drafts that go wrong in the first two ways. [REVIEWS.md](REVIEWS.md) has the reviews as
they were written, with some bugs that have since been fixed.

| Rule | Proved | Only tested |
|-|-|-|
| What might be a third person or a noun, or is a verb only if an accent was left off, is never converted without asking. | The words listed under this table change only once you've said that they're about the reader. They then take the form that you chose, with a lo or la put in the client's gender. | That names, counted words and what might be code are asked about too. |
| Quotations, code and verbs outside the list stay exactly as typed. | Reading a message always ends, and loses or adds nothing. Only a pronoun or a form of a listed verb can change. Nothing that was taken for a quotation or code changes, nor any word on a line whose first character is `>`. | Finding all other quotations and code. Most kinds are tried in generated messages, but addresses and identifiers have only examples. |
| Accents are worked out again whenever a pronoun attaches. | Attaching a pronoun changes no letter but for accents. The word gets just the accent that keeps the verb's stress, by school rules that are written apart from the code, in `orthography.stet`. | That those rules are Spanish's, and that the right verb and pronoun are joined. The rules treat h as any other consonant, which matters to no built-in verb. |
| What's known gets converted, and the rest waits. | A certain word with one meaning takes the client's form. An answer that fits its word is obeyed, with a lo or la put in the client's gender. An uncertain word stays as typed until it's answered. A word that may be wrong for the client waits, unless it lacks only an accent or the client's gender settles it. | That no word is doubted without cause. A word that waits may have only the faint line. |
| A word that converts unasked in one sentence is never left wrong, with only a faint line, in another. | If a word changes unasked in any message, then wherever it waits for the same client, in any capitals, it has a question. The row above says when a word waits. | That the word is found, with the right meanings, in its other place. |
| Strays are marked just when a message is mixed. | There are strays just when none of vos, tú and usted suits every certain word. The main one leaves the fewest strays, and a tie goes to the client's. An uncertain word is never a stray until it's answered. | That a converted message has no strays. |
| An answer is about one word. | A click answers only for its own word and those that go with it, as "se" does in "se preocupe". An answer outlasts an edit only if its whole sentence is unchanged, up to the nearest `.`, `!`, `?` or line break on each side. It may pass to an identical sentence. | Which words go together. |
| An edit never loses an answer in a sentence that lies wholly before or after it. | However much an edit replaces, an answer stays on its word if a `.`, `!`, `?` or line break that the edit left alone comes between them, and the caret is where the edit ended. That includes "leave as typed". | That it also lasts if the edit supplies that mark, or leaves the caret elsewhere, as an undo may. Identical sentences can then be mixed up. Also that the page passes on the caret. |
| The letter has a tick only when no question waits and there's no word to check by hand. | Each word that was marked as an unlisted verb is one to check by hand. | Spotting unlisted verbs, and naming "informado" and the words inside what's only guessed to be code or a quotation. |
| A letter to a woman has no tick while it calls her "lo" with the ten verbs. | Each "lo" that the page found holds back the tick, until it's changed or you choose to leave it. A gender settles a "te" only for a man or a woman, and only in that gender. | Finding each "lo", which is tried in generated sentences. **Some are missed,** as [Limits](#limits) says, so the rule doesn't always hold. Also all of this for a man's "la", which form has which gender, which "te" a gender settles, and which choices are offered. |
| Going back to a client or a gender gives the same letter. | If you change the chosen client, choose another and undo both, the list of clients is as it was. | That the letter and its answers are as they were, and that a gender counts only for usted. |
| Only a proper verb is added, and no other is altered. | A verb is added just if it has 4 to 30 Spanish letters, ends in -ar, -er or -ir, isn't known, has a model that fits, and isn't a 301st. A model that fits ends as the verb does. Adding, changing or removing one verb leaves the others as they were, and pasting alters none that's there. | Which letters are Spanish, which verbs are built in, and the rest of what makes a model fit. Also dropping capitals, spaces and -se, and reading and writing the shared lines. |
| Adding a verb spoils nothing. | Adding a verb and removing it gives back the same list of verbs. | That the letter is then as it was. Also that a word converts as before or waits, that answers are kept, and which of them lapse. |

The first rule is proved for these words:

- any form of a listed verb that could be another person's, such as "puede" or "recibí"
- le, lo, la, se, su and suyo, and the other forms of the last two
- an infinitive with any pronoun but te, and a command for usted with se, such as "véase"
- a word that's a listed verb only with an accent put back, such as "tenes"
- the nouns and other words in `lookalikes.stet`, and ordinary words such as "para" and "cortés"
- an added verb's word that ends in -as or -es, or is a command with a pronoun and no accent

There are two references, in site/src/grammar, and only the tests read them. `reference_verbs.txt` has
the principal parts of every verb. From those the tests derive each form for vos, tú and usted, with
and without pronouns, and check what it converts to. `reference_lookalikes.txt` uses every lookalike
in a sentence. Both were written by hand, with no dictionary or native speaker to ask. So they catch a
slip in a list, but not a word that's missing from both.

## Where the brief was silent

- **Spelling alone decides what's asked.** Even "usted puede" asks about "puede". A word that looks
  like a noun or someone else's verb, as in "las pruebas", gets a faint line instead of a question,
  and converts only if you click it. After a number, "ud." and anything shaped like a plural ask too.
- **A word that converts unasked elsewhere is never set aside** for its neighbors or its capitals. In "el
  tuyo", "a la una podés" and "POR FAVOR REVISÁ", it asks if it's wrong for the client.
- **Nor is a verb form that ends in -s,** after "la", or after a "los" or "las" that follows me, nos or no.
  That goes for every word of an added verb too, so "no las unas" asks once unir is added.
- **A capital after Sr., Sra., Srta., Dr., Dra., Lic., Ing., Arq. or Prof. may be a surname's,** unless a blank
  line comes between. So the "Vives" of "el Dr. Vives" asks, as that of "Ana Vives" does.
- **Vos takes Argentina's standard subjunctive,** "puedas". "Podás" is understood, and kept for vos.
- **For usted, "te" is le, lo, la or se.** The page asks unless the verbs around it, or
  [the client's gender](#a-man-or-a-woman), settle which.
- **Vos is tú or ti,** by the word before it. The page asks after "hasta" and "bajo", and in "tratar de
  vos", where it names a way of speaking.
- **An emoji is never part of a word,** however many characters it's made of. It stays as typed, and the
  word after it is read as if it started a sentence.
- **A quotation** is anything in «», `<<>>`, ‹›, or double or single quotes, or a line that starts with
  `>`. One that's never closed runs to the end of its paragraph, unless it starts with a single quote,
  `<<`, ‹ or ”. A `"` straight after a digit stands for inches, and opens nothing.
- **Code** is anything in backticks or fences, an indented block after a blank line, a line that's
  plainly a statement, and any address, path, `--flag` or identifier, which includes hyphenated words.
  Other code needs backticks. In a block whose opening fence ends its line, a language's name aside,
  backticks close nothing if they have other text on both sides of them on their line.
- **What might be code is asked about.** That's a word that a symbol touches, as in `-ti` or `{vos}`,
  and any word on a line that's laid out as code but may be prose, such as an indented paragraph.
- **Three kinds of code and quotation are only guesses:** what follows a mark or fence that's never
  closed, a line taken for a statement, and words run together by `/`, `-`, `.` or `:`. They stay as
  typed, but each word that prose would have converted unasked is named to check by hand. Closed
  quotations, other code and addresses raise no warning, even inside a guess. An address has `://`,
  `@`, `www.` or a common ending such as `.com` or `.ar`, so "avisame.es" counts as one.
- **Where they overlap, both are kept.** A quotation or a fence that opens on a quoted line or a line
  of code is kept to its own end. So a stray `"` there leaves the rest of its paragraph as typed.
- **A missing accent is asked about,** in any form for vos or tú ("tenes", "podrias"), an infinitive or
  gerund with te ("mandartelo"), "digame" and the "tu" of "tu no puedes". A verb that's answered gets
  its accents. If the accent is all that would change, it has a faint line and no question. "Se" and
  "esta" aren't taken for verbs. "Avisaras" may be "avisarás", so for usted it asks which.
- **"Tu" also asks straight before siempre, nunca, jamás, tampoco or todavía,** or before a command that
  can't be a noun, as in "tu dime". "Tu cuenta" and "desde tu panel podés entrar" convert unasked.
- **It converts grammar and not tone.** "Che" and "un abrazo" are yours to change, and ustedes is left
  alone.
- **A verb that isn't listed is pointed out if its ending gives it away,** as with "deployá",
  "felicitarte" and "deployándotelo". Names aren't, nor are the ordinary words in `unlisted.stet`.

The whole draft is read again at each key. That took about 30 ms for 3,000 characters, and up to
200 ms for 17,000. A run of 14,000 characters with no space in it takes about a second, and the time
grows with the square of its length. So it does with hundreds of unclosed quotations: 400 take 250 ms.
With a gender or 300 added verbs a key takes no longer, but for one very long sentence with many a "lo":
for a woman, 64,000 characters with 1,000 of them take 350 ms, and that too grows with the square.
Adding or removing a verb takes about a tenth of a second.

## The code

In site/src, `grammar/` conjugates and spells, `reading/` finds what each word may mean, and
`conversion`, `mix`, `questions`, `checks`, `draft`, `clients`, `added_verbs` and `verb_lines` hold
the rest of the rules. The state is in `editor`, `client_book` and `verb_book`, and `views/` draws it.
To build a verb in, put it in `grammar/verb_list.stet`, and write its row in `reference_verbs.txt`.
Put any of its vos or tú forms that's also a noun in `grammar/lookalikes.stet`, with a sentence in
`reference_lookalikes.txt`. The ten verbs are in `reading/word_classes.stet`.

The page uses Stet's look, icons, dialogs, menus, toasts and data table. It leaves these parts:

- **code_view's CodeField** edits code, and its marks have no kinds, where the draft needs a color for
  each address.
- **diff_view** shows changes, but has no way to click a word and answer for it.
- **tabs** can't hold a list of clients that drives both sheets, since it's tied to one panel.
- **floating and tooltips** would cover the sentence that's being asked about, so the question is on a
  card under the message.
