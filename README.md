# Vos, Tú or Usted

This page is a Spanish editor for people who say "vos" at home, and write to clients who expect "tú"
or "usted". It notices when a message mixes those ways of addressing its reader, and converts it to
the one that the client expects. So "avisame" becomes "avísame" for Mexico and "avíseme" for a bank.
Where it can't be sure of a word, it asks. It runs in the browser, and sends nothing anywhere.

## Try it

The page is written in Stet, whose pages are experimental, and it has been tried only in Chromium.
Run this in the project's folder, and open http://127.0.0.1:8080.

    stet run --watch

1. Click **Clear**, and type this draft:

       Hola, Ana. Si podés, avisame cuando tengas tu clave. Mañana te llamo.

2. Click the client **Tienda Nopal**, who expects tú. The letter beside the draft reads:

       Hola, Ana. Si puedes, avísame cuando tengas tu clave. Mañana te llamo.

3. Click **Banco del Litoral**, who expects usted. Now "te" has a **?**, because it could be lo, la
   or le. Click **la** on the card under the letter, which then reads:

       Hola, Ana. Si puede, avíseme cuando tenga su clave. Mañana la llamo.

4. The card shows a tick, since nothing is left to do. Click **Copy** to take the letter.

Your draft stays as you typed it. It's kept in the browser, with your answers, clients and verbs.

## What is proved, and what is only tested

The proofs start from what the page has found in a message. Finding quotations and code, looking
words up and working out what they may mean are only tested. So are the word lists, all conjugation,
most of the choice between asking about a word and setting it aside, and all that the page draws,
saves and copies. **So a letter with a tick can still have a wrong word,** as [Limits](#limits) shows.
The proofs are about the source code and calls that return, and no rule is checked at run time.

Each rule in bold below is proved, and the sentences after it say how far.

- **A word that's [uncertain by its spelling](#which-words-are-uncertain) changes only once you've said
  that it's about the reader.** Doubts that come from its place are only tested.
- **Only a pronoun or a listed verb can change, and never in what was taken for a quotation or code,**
  or on a line whose first character is `>`. Reading a message always ends, and loses or adds nothing.
  Finding most other quotations and code is tested in generated messages, but addresses and
  identifiers have only examples.
- **Attaching a pronoun changes only accents, and keeps the verb's stress,** by the school rules in
  `orthography.stet`. It's only tested that those rules are Spanish's, and that the right verb and
  pronoun are joined. They treat h as any other consonant, which matters to no built-in verb.
- **What's known is converted, and the rest waits.** A certain word with one meaning takes the client's
  form. An answer that fits is obeyed, with its lo or la in the client's gender. An uncertain word stays
  as typed until it's answered. A word that may be wrong is asked about or set aside, unless it lacks
  only an accent or a gender settles it. It's only tested that no word is doubted without cause.
- **A word that converts unasked in one message is never set aside in another,** for the same client
  and in any capitals. It's only tested that it's found there, with the right meanings.
- **There are strays just when none of vos, tú and usted suits every certain word.** The main one
  leaves the fewest strays, and a tie goes to the client's. An uncertain word is never a stray until
  it's answered. It's only tested that a converted message has no strays.
- **A click answers only for its own word and those that go with it,** as "se" does in "se preocupe".
  Which words go together is only tested.
- **An answer outlasts an edit only if its [passage](#answers) is unchanged,** though it may pass to an
  identical one. It does last, however much is replaced, if a `.`, `!`, `?` or line break that the edit
  left alone comes between them, and the caret is where the edit ended. It's only tested that the page
  passes on the caret, and that the answer lasts if the edit supplies that mark or leaves the caret
  elsewhere, as an undo may. Identical passages can then be mixed up.
- **Each word that's marked as an unlisted verb is one to check by hand.** Spotting those verbs, and
  naming the other words to check, are only tested.
- **Each "lo" that the page finds for a woman holds back the tick,** until it's changed or you leave
  it. A gender settles a "te" only for a man or a woman, and only in that gender. Finding each "lo" is
  only tested, and some are missed. A man's "la", which form has which gender, which "te" is settled
  and which choices are offered are only tested too.
- **Changing a client, choosing another and undoing both restores the list of clients.** It's only
  tested that the letter and its answers are restored, and that a gender counts only for usted.
- **A verb is added just if it meets [the conditions](#your-own-verbs),** and its model ends as it does.
  Adding, changing, removing or pasting verbs alters no other, and adding one and removing it restores
  the list. Which letters are Spanish, which verbs are built in, the rest of what makes a model fit,
  tidying what's typed, the shared lines, and what all this does to a letter are only tested.

The tests check every form for vos, tú and usted against `reference_verbs.txt`, and every lookalike
against `reference_lookalikes.txt`. Both were written by hand, with no dictionary or native speaker
to ask. So they catch a slip in a list, but not a word that's missing from both.

## The rules

### Marks

- In the draft, words that address the reader are tinted blue for vos, pink for tú and gold for usted.
  Strays from the main one get a red wave, and uncertain words get a dotted line.
- In the letter, an uncertain word is *asked about*, with a **?**, or else it's *set aside*, with a faint
  line. Either way it stays as typed until you answer. The faint line also marks a word that you left as
  typed, or whose answer would make no difference. Click any marked word to see its three forms, or to
  overrule the page.
- A word that the page can neither convert nor ask about is *named to check by hand* under the letter.
  While there are some, neither sheet has a tick, and "All in …" counts each time that one appears.
- The letter has its tick when there's no question and no word to check by hand. Copy warns of both.

### What is converted

The page converts pronouns and the 157 verbs that are listed below the editor. It converts grammar
and not tone, so "che", "un abrazo" and ustedes are left alone.

- Vos takes Argentina's standard subjunctive, "puedas". "Podás" is understood, and kept for vos.
- "Vos" is tú or ti, by the word before it. The page asks after "hasta" and "bajo", and in "tratar de
  vos", where it names a way of speaking.
- For usted, "te" is le, lo, la or se. The page asks unless the verbs around it, or
  [the client's gender](#a-man-or-a-woman), settle which.
- "Tu" is asked about where it may be "tú": in "tu no puedes", straight before siempre, nunca, jamás,
  tampoco or todavía, and before a command that can't be a noun, as in "tu dime". "Tu cuenta" and
  "desde tu panel podés entrar" convert unasked.
- An unlisted verb is named to check by hand if its ending gives it away, as with "deployá",
  "felicitarte" and "deployándotelo". Names and ordinary words aren't.
- An emoji is never part of a word, however many characters it has. It stays as typed, and the word
  after it is read as if it started a sentence.

### Which words are uncertain

These words are uncertain by their spelling, wherever they stand, so even "usted puede" asks:

- any form of a listed verb that could be another person's, such as "puede" or "recibí"
- le, lo, la, se, su and suyo, and the other forms of the last two
- an infinitive with any pronoun but te, and a command for usted with se, such as "véase"
- a word that's a listed verb only with an accent put back: any form for vos or tú ("tenes"), an
  infinitive or gerund with te ("mandartelo"), and "digame", but not "se" or "esta"
- the *lookalikes*, such as "pruebas" and "dale", and the *ordinary words*, such as "para" and "cortés",
  which are all in `lookalikes.stet`
- an added verb's word that ends in unaccented -as or -es ("reservas"), or is a command with a pronoun
  and no written accent ("tocalo"), since nobody has checked it against a dictionary

A verb that's answered gets its accents. If an accent is all that would change, it has a faint line
and no question. "Avisaras" may be "avisarás", so for usted it asks which.

Such a word is set aside where it looks like a noun or someone else's verb, as in "las pruebas". An
ordinary word gets the faint line at most. There are two exceptions:

- A verb's word that ends in -s isn't set aside after "la", or after a "los" or "las" that follows me,
  nos or no. So even "no las unas" asks once unir is added.
- An added verb doesn't make a likely noun of a built-in verb's word. So once vengar is added, "cuando
  las vengas a ver" asks.

Any other word is uncertain only by its place. It's then never set aside, and asks if it's wrong for
the client. That happens:

- after a word such as "el", as in "el tuyo" and "a la una podés"
- after a number, if it's "ud." or is shaped like a plural
- with capitals that may be a name's, as in "Ana Vives" and "POR FAVOR REVISÁ", or after Sr., Sra.,
  Srta., Dr., Dra., Lic., Ing., Arq. or Prof. with no blank line between, as in "el Dr. Vives"
- where it might be code, because a symbol touches it (`-ti`, `{vos}`), or because its line is laid out
  as code but may be prose, as an indented paragraph is

### Quotations and code

These stay exactly as typed, as unlisted verbs do.

- A quotation is anything in «», `<<>>`, ‹›, or double or single quotes, or a line that starts with `>`.
  One that's never closed runs to the end of its paragraph, unless it starts with a single quote, `<<`,
  ‹ or ”. A `"` straight after a digit stands for inches, and opens nothing.
- Code is anything in backticks or fences, an indented block after a blank line, a line that's plainly
  a statement, and any address, path, `--flag` or identifier, which includes hyphenated words. In a
  block whose opening fence ends its line, a language's name aside, backticks close nothing if they
  have other text on both sides of them on their line.
- A quotation or a fence that opens on a quoted line or a line of code is kept to its own end.
- Three kinds are only *guesses*: what follows a mark or fence that's never closed, a line taken for a
  statement, and words run together by `/`, `-`, `.` or `:`. They stay as typed, but a word in them is
  named to check by hand if prose would have converted it unasked, or asked about its gender.
- Closed quotations, other code and addresses raise no warning, even inside a guess. An address has
  `://`, `@`, `www.` or a common ending such as `.com` or `.ar`, so "avisame.es" counts as one.

### Answers

- An answer holds for every client. Choosing a client or a gender changes no answer, so going back
  gives the same letter.
- An answer, even "leave as typed", lasts as long as its *passage* is unchanged. That's the text around
  its word, up to the nearest `.`, `!`, `?` or line break on each side.

### A man or a woman

In "Edit clients", an usted client can be a man, a woman or not said, which its button shows. New
clients and those saved earlier are "not said". A client who's changed to vos or tú gets its gender
back with usted. These rules are for a man or a woman, and *the ten verbs* are acompañar, atender,
ayudar, contactar, escuchar, esperar, invitar, llamar, mantener and saludar.

- **With the ten verbs, "te" becomes "lo" for him or "la" for her,** attached or not, if it could only
  have been lo, la or le. It still asks if the verb's next word is el, la, los, las, un, una, unos or
  unas, since "te llamo un taxi" needs "le". It also asks if the word is uncertain, though one that's
  all in capitals, as in "TE ESPERO", isn't taken for a name.
- **No question offers the other gender,** and an answer of lo or la follows the chosen client. For "not
  said", it's as it was clicked, or as it was typed if the draft had the lo or la.
- **The other gender's lo or la is asked about if its verb is one of the ten,** since "lo llamo" may be
  about Juan. It's found after "al", behind other verbs ("lo acabo de llamar") and with an accent missing
  ("lo llamare", "esperandolo"). A "le" suits both, and stays. A woman's "lo" is never set aside. A man's
  "la" is, if it follows a preposition, a verb or "toda" and may come before a noun ("por la ayuda").
- **It also asks if one of the ten is among its next two words,** or comes later as an infinitive, gerund
  or participle with no pronoun, all within its sentence. That's for a "lo" that stands alone, and a lo or
  la on an infinitive or gerund. So "por no haberlo llamado" asks, and so does "lo mejor es esperar".
  "Mandártelo" converts as for anyone, since its "te" is the reader. On an unlisted verb, as in "lograrlo
  contactar", the word is named to check by hand.
- **A sentence ends** at a blank line. It also ends at `.`, `!`, `?` or a line break, unless it goes on in
  lower case or with a surname after a title.
- **"Informado" for her, or "informada" for him, is named to check by hand** straight after a form of
  mantener whose pronoun is the reader. A pronoun that's asked about counts once you've said that it's
  the reader, and a "le" or the client's own lo or la counts unless you leave it as typed.

### Your own verbs

- **Add one** with "Add a verb", or from a word that's marked as an unlisted verb, which fills in a guess.
  It has to be one word of 4 to 30 Spanish letters that ends in -ar, -er or -ir, once capitals, outer
  spaces and a final -se are dropped, and needs a model that fits. Anything else, a verb that's already
  known, or a 301st is refused with the reason.
- **Choose its model,** and check the forms that are shown before you save. It's regular, or goes like
  one of 15 verbs. A model fits if both end in the same two letters, and the verb has the vowel or the
  ending that the model changes. Of several such vowels, the stem's last one changes. For enviar and
  continuar, that's an i or a u beside another vowel, as in "vaciar" and "aislar", and last in the stem.
  Spelling follows sound, as in "toque", "venza", "averigüe" and "prohíbe".
- **It's then a listed verb for every client,** and your answers are kept. A word that converted unasked
  converts the same way or waits, as the "tu" of "tu seleccionás" does. If two verbs share a spelling
  and would convert it differently, the page offers both. Removing the verb leaves the letter as it was.
- **Give it another model or remove it** from its row in the table. An answer that no longer fits then
  lapses for good, along with that for a "se" which went with it. "Leave as typed" fits for as long as
  the page knows the word. Built-in verbs can't be changed.
- **Share them** with "Copy my verbs", which copies them in alphabetical order, one to a line, as "tocar"
  or "forzar like contar". "Paste verbs" adds the good lines, skips blank ones, and names each other
  line with its reason.

## Limits

Each of these can put a wrong word in front of a client, under a tick.

**Some words are only set aside,** which doesn't hold back the tick or make Copy warn.

- That happens to a verb that's spelled like another word, as in "si las pruebas", "se las mandas",
  "cuando llegue firmas", "tu dinos" and "dale clic", and to an added one, as in "si las seleccionas"
  and "Convierte el archivo".
- A formal letter may stay formal for tú or vos. "Usted siempre es" becomes "tú siempre es", and "espero
  que haya recibido", "¿sería tan amable?" and "el suyo" stay.

**Some words have no mark at all.**

- An unlisted verb has none if its ending doesn't give it away ("deployalo", "generá") or it's in
  capitals. So "usted figura" becomes "tú figura", and "usted se equivoca" becomes "tú se equivoca".
- For tú or vos, "lo agrego" and "lo tendremos al tanto" keep their "lo". So does "lo acabo de llamar",
  even if it was answered for a woman.
- A needless accent hides a word, as in "a tí" and "me dás".

**Some words convert wrongly.**

- A "tú" with no accent becomes "su" before other adverbs ("tu solo dime"), or before a command that
  can be a noun ("tu espera").
- "Vos" is "tú" if its preposition isn't straight before it, as in "con Ana y vos".
- A surname converts at the start of a sentence, or after an initial or another title ("Sres. Vives").
- English words such as "uses" convert. So does a noun that no list or rule has, such as "bebé" once
  beber is added, unless its place makes it uncertain.
- A wrong model gives wrong forms. Verbs such as "jugar" fit no model but are accepted as regular, so
  "jugás" becomes "juga". Those in -ír, such as "reír", can't be added.

**A client's gender is only partly followed.**

- Only an article straight after the verb shows that "te" needs "le". So a woman gets "la llama mucho
  la atención" and "la mantengo su precio". She also gets "le paso a buscar", which needs "la".
- "Estimado" stays as typed with no warning. So do the "informado" of "la mantengo bien informado",
  and a lo or la with any verb but the ten, as in "lo veo".
- The other gender's pronoun is missed if its verb is misspelled, ends a pair such as "escribir/llamar",
  is on a later line that starts with a capital, or is far off with a pronoun of its own.
- A man's "la" that stands alone is missed in "la vamos, sin falta, a llamar" and "la re esperamos". It's
  only set aside in "cuando llegue la espera Ana", "cuando pueda la trato de llamar" and "si quiere la
  llamare".

**Quotations and code can be misjudged.**

- Without backticks or marks they're converted. That goes for the arguments in `f(x, tu)`, a pasted
  message with no `>`, dialogue after a dash or a colon, and single quotes that span paragraphs.
- Some prose is taken for code, with no warning. That's a link's one-word label ("[Registrate](…)"),
  "avisame(si podés)", an indented list whose bullets are "–", "1.1" or the like, or are followed by a tab,
  and an indented paragraph that holds `>` or `[`, or has a line that starts in lower case or with an emoji.
- A stray `"` leaves the rest of its paragraph as typed, or everything up to a later `24"`.
- In a guess such as "Hola.Te veo", most words that would have been asked about aren't named. Nor is an
  unlisted verb, or "informado".

**An answer can last too long, or not long enough.**

- It lasts even if "Hablé con Ana." is put before "Puede venir", and a deleted passage's answer may pass
  to an identical one.
- It goes with no notice when its passage changes, and an undo doesn't bring it back. So a word that you
  overruled converts again. Typing straight before the passage's first word is such a change, unless
  you press Enter first.

There are also some limits that put no wrong word in a letter. The interface is in English only, and
removing a client or a verb needs no confirmation. The whole draft is read again at each key, which takes
about 30 ms for 3,000 characters and up to 200 ms for 17,000, even with a gender or 300 added verbs.
Adding or removing a verb takes about 100 ms. In three cases the time grows with the square of the size:

- A run of 14,000 characters with no space takes about a second, and one of 60,000 half a minute.
- 400 unclosed quotations take 250 ms.
- For a woman, one sentence of 64,000 characters with 1,000 "lo"s takes 350 ms.

## The code

    stet test       # the page tests need Chromium
    stet prove
    stet release    # writes the site to site/dist

A draft goes through site/src in this order. Each file's tests are beside it, and the helpers that they
share are in `helpers.tests`.

1. `reading/spans` cuts it into words, quotations and code. `context` gives each word its neighbors, and
   `boundaries` says where clauses and sentences end.
2. `reading/pieces` finds what each word may mean, with `grammar/` to conjugate and spell. `doubts` says
   whether it's uncertain, and `hunches` whether it's set aside. For a client's gender, see `te`,
   `other_gender` and `ten_verbs`.
3. `conversion` gives each word a verdict for the client. `questions`, `checks` and `informado` find what's
   left to do, and `mix` finds the strays.
4. `views/` draws it. The state is in `editor`, `client_book` and `verb_book`, and its rules are in `draft`,
   `clients`, `added_verbs` and `verb_lines`.

To build a verb in, put it in `grammar/verb_list.stet`, and write its row in `reference_verbs.txt`. A word
that only looks like a verb goes in `grammar/lookalikes.stet`, whose heading says in which list. Spec
functions, `orthography.stet`, the two references and the tests' own lists check the code, so keep them
apart from it, however alike they look.

The page uses Stet's look, icons, dialogs, menus, toasts and data table. It leaves these parts:

- **code_view's CodeField** edits code, and its marks have no kinds, where the draft needs a color for
  each address.
- **diff_view** shows changes, but has no way to click a word and answer for it.
- **tabs** can't hold a list of clients that drives both sheets, since it's tied to one panel.
- **floating and tooltips** would cover the sentence that's being asked about, so the question is on a
  card under the message.
