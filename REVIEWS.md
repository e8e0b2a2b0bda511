# Reviews

## 2027-01-09, of a134270

I ran about 250 hand-written drafts through the rules, and tried the page in Chromium: switching clients
and genders, adding and removing verbs, editing answered sentences, reloading, full storage, a damaged
save, and a letter of 64,000 characters. 60,000 random mixes of words, marks and odd characters raised
no panic, and each could be answered to its end. No draft, client or verb was lost in ordinary use, and
no claim was seen to be false. I didn't try two tabs at once.

Each result below was seen in the page. The client is Banco del Litoral (usted) unless another is named.
"A tick" means that the letter has its tick, and that no question or word to check by hand is left.

### Bugs, worst first

1. **A letter to a woman gets its tick while it calls her "lo" with one of the ten verbs.**
   - Input, for a woman, with the pronoun attached to an earlier verb: "Disculpe por no haberlo llamado
     antes.", "Esperamos poderlo ayudar.", "Es un gusto volverlo a saludar." or "Queremos seguirlo
     acompañando." Or with a word between the verbs: "Lo paso mañana a saludar.", "Lo acabo recién de
     llamar." or "Lo vamos a asesorar y acompañar."
   - Right: a question, which gives "haberla", "poderla" or "La paso", and no tick until it's answered.
     That's the ticket's first must-hold rule. README.md says that such a pronoun is found "behind other
     verbs", and excuses only an aside or a misspelling.
   - Seen: each stays as typed, with a tick. The word has no mark, so it can't be clicked either. A man
     gets "Disculpe por no haberla llamado antes." in the same way.

2. **After "al", an infinitive keeps its "te" for usted, under a tick.**
   - Input: "Al registrarte, aceptás los términos." So too "Al conectarte vas a ver tu panel." and "Al
     llamarte me cortó."
   - Right: "Al registrarse, acepta los términos.", or a question. "Al" with an infinitive is everyday
     Spanish, and "registrarte" can't be a noun or about anyone but the reader. SPEC.md has the page
     tint every such word and mark the strays.
   - Seen: "Al registrarte, acepta los términos.", with a tick, and "registrarte" listed as "Probably not
     about your reader". "Gracias a usted. Al registrarte, avíseme." is called "All in usted.", with a
     tick on both sheets.

3. **A "tú" that lacks its accent becomes "su" unasked.**
   - Input: "Tu siempre dices eso." or "Tu dime cuándo."
   - Right: "Usted siempre dice eso." and "Usted dígame cuándo.", or a question, as README.md promises
     for the "tu" of "tu no puedes".
   - Seen: "Su siempre dice eso." and "Su dígame cuándo.", with a tick. La cooperativa gets "Tu siempre
     decís eso.", with a tick.

4. **A verb for tú after "la" is set aside as a noun that it can't be.**
   - Input: "¿Me la mandas hoy?" or "Si la pruebas, avísame."
   - Right: "¿Me la manda hoy?" and "Si la prueba, avíseme.", or a question. README.md gives the faint line
     to what looks like a noun, as "las pruebas" does, but "la" can't be a plural's article.
   - Seen: "¿Me la mandas hoy?" and "Si la pruebas, avíseme.", with a tick, and the verb listed as
     "Probably not about your reader".

5. **The one-word label of a Markdown link is left in vos, with no warning.**
   - Input: "[Registrate](https://coop.ar/alta) y avisame."
   - Right: "[Regístrese](https://coop.ar/alta) y avíseme.", or a question, or a word to check by hand. The
     client reads the label, which is neither code nor part of the address.
   - Seen: "[Registrate](https://coop.ar/alta) y avíseme.", with a tick. The label is drawn as code, and
     can't be clicked. "Avisame(si podés)." likewise gives "Avisame(si puede)."

6. **"Vos" becomes "tú" where a preposition governs it.**
   - Input, for Tienda Nopal: "Quiero hablar con Ana y vos."
   - Right: "Quiero hablar con Ana y contigo.", or a question.
   - Seen: "Quiero hablar con Ana y tú.", with a tick.

### For the owner to decide

These follow README.md, and may be deliberate. Each but the last puts a wrong word under a tick.

- **Should a faint line hold back the tick?** "Si necesitás una avisame" and "Para mi tenés razón" keep
  their vos. A man gets "Cuando llegue la espera Ana", "Cuando pueda la trato de llamar" and "Si quiere
  la llamare". Once seleccionar is added, "Si las seleccionas" stays. Copy warns of none of them.
- **Should a lost overruling be asked about again?** For a woman, change the "La" of "Te llama mucho la
  atención." to "Le". Then type "Hola." and Enter before it, or add a letter to it and delete that. It's
  "La llama mucho la atención." again, with no notice.
- **"Te" can get the wrong pronoun unasked.** A woman gets "La llama mucho la atención" and "La mantengo
  su precio". She also gets "Le paso a buscar", where an Argentine would write "La".
- **A woman can still be addressed as a man:** "Lo vamos, sin falta, a llamar", "Estimado cliente: lo veo
  mañana" and "La mantengo informado". The first breaks the ticket's must-hold rule too.
- **Common unlisted verbs have no mark.** "Generá una clave" and "Deployalo hoy" reach the bank as typed.
- **Added verbs can give wrong words.** With beber, "Ropa de bebé" becomes "Ropa de beba". Jugar is
  accepted as regular, and "Jugás" becomes "Juga".
- **Prose that's taken for code or a quotation can pass with no warning.** That goes for the "Te" of
  "Hola.Te veo mañana.", for `Puso "urgente. Te veo y deployá.`, and for an indented paragraph whose
  second line starts in lower case. So it does for whole paragraphs between a stray `"` and a later `24"`.
- **Unmarked quotations, code and English convert.** "Ana escribió: podés venir" gets "puede",
  `f(x, vos)` becomes `f(x, usted)`, and "The app uses it" becomes "The app use it".
- **An answer can outlive its meaning.** For Tienda Nopal, "Puede venir." answered as "Puedes" stays so
  after "Hablé con Ana." is pasted before it. Of two identical sentences, delete the first, and the
  second takes its answer in place of its own.
- **A long run with no space freezes the page.** Pasting 60,000 characters of "12,5;12,5;…" took about
  half a minute.

## 2027-01-09, second review, of 937d63f

The code is as it was for the review above, so I looked where that one didn't. I put about 480
hand-written drafts through the built page in Chromium: formal letters going to tú and vos, emoji,
pasted lists, capitals, misplaced accents and 23 added verbs. I also tried two tabs taking turns, undo,
replacing a paragraph, accents typed with a dead key, and widths down to 320 pixels. Pasted threads, logs
and code of up to 66,000 characters each took under a second. I saw no panic, no false claim, and no lost
draft, client or verb. The Spanish judgments are mine, with no native speaker to ask.

As above, the client is Banco del Litoral (usted) unless another is named, and "a tick" means that no
question or word to check by hand is left.

### Bugs, worst first

1. **A word straight after an emoji such as ⚠️, ➡️, ✔️, ❤️ or 1️⃣ isn't seen at all.**
   - Input: "⚠️Tenés que firmar hoy.", "➡️Registrate acá y avisame." or "1️⃣Ingresá a la web." For a woman,
     "⚠️Lo esperamos el lunes." Each of these emoji ends in U+FE0F, which has to be kept to see the bug.
   - Right: "⚠️Tiene que firmar hoy.", "➡️Regístrese acá y avíseme." and "1️⃣Ingrese a la web.", as
     "👉Registrate" gives "👉Regístrese". The "Lo" needs a question, by the ticket's first must-hold rule.
   - Seen: the word stays as typed, with no mark and a tick, and Copy says just "Copied." Even with a
     space, "⚠️ Deshabilitá el plugin." has a tick, where "✅ Deshabilitá el plugin." has a word to check.

2. **An indented list is passed over as code, with no warning.**
   - Input, for a woman, with `\t` for a tab and `\n` for a line break:
     `Hola:\n\n\t•\tLo esperamos el lunes.\n\t•\tAvisame si podés.` So too with `\t1.\t` before each item,
     or with four spaces and then `– `, `· `, `1.- ` or `1.1 `. An indented paragraph goes the same way if
     it holds a `>` or a `[`, as `Hola:\n\n\tEntrá en Ajustes > Cuenta y avisame.` does.
   - Right: questions, as there are when a space follows the "•" in place of the tab. README.md has the
     page ask about a line "that's laid out as code but may be prose".
   - Seen: the whole list is drawn as code and stays as typed, with a tick. No word in it can be clicked.

3. **Pasting over one paragraph drops the answers in the others.**
   - Input, for a woman: `Te mantengo tu precio.\n\nEl presupuesto de enero es por el sitio y un año de
     alojamiento.` Click "La" and choose "Le". Then select the second paragraph, and paste "La propuesta de
     marzo es por la tienda y seis meses de soporte." over it.
   - Right: the first line is still "Le mantengo su precio." README.md says that "an answer outlasts an
     edit to another sentence", and this one's sentence wasn't touched. It does last if the paragraph is
     deleted first and the new one pasted afterwards.
   - Seen: "La mantengo su precio.", with a tick and no notice. Ctrl+Z brings back the paragraph but not
     the answer. A "leave as typed" is lost in the same way, and its word converts.

4. **"El tuyo" stays for usted, and so does the word after "a la una".**
   - Input: "Ya tengo mi usuario. Te mando el tuyo.", "A la una te llamo." or "A la una podés venir."
   - Right: "Le mando el suyo.", as "la tuya" gives "la suya", and "A la una puede venir.", or else a
     question, which "A las dos te llamo." gets. None of these words can be about anyone but the reader.
   - Seen: "Le mando el tuyo.", and the other two as typed. Each has a tick, and the word has only the
     faint line. "Gracias a usted. Le mando el tuyo." is called "All in usted."

5. **"Usted" becomes "tú" while its own verb is set aside as someone else's.**
   - Input, for Tienda Nopal: "Usted siempre es bienvenido.", "Usted nunca fue cliente." or "Usted todavía
     no había firmado."
   - Right: a question about the verb, as "Usted es bienvenido." gets, which gives "Tú siempre eres
     bienvenido." README.md says that "even 'usted puede' asks", and no other subject is in sight.
   - Seen: "Tú siempre es bienvenido.", "Tú nunca fue cliente." and "Tú todavía no había firmado.", each
     with a tick. The draft was good Spanish, and the letter isn't.

6. **A "lo" that the writer has said is the reader stays "lo" for tú and vos.**
   - Input, for a woman: "Lo acabo de llamar." Answer "La", and then choose Tienda Nopal.
   - Right: "Te acabo de llamar." The word's own card gives "Te" for vos and tú, and "Lo llamo mañana."
     does become "Te llamo mañana." after the same steps.
   - Seen: "Lo acabo de llamar.", with a tick. The word has no mark, so it can't be answered again.

7. **A vos command in capitals is set aside if a word comes before it.**
   - Input: "POR FAVOR REVISÁ EL CONTRATO."
   - Right: "POR FAVOR REVISE EL CONTRATO.", or a question, which "REVISÁ EL CONTRATO." gets. README.md
     says that what might be a name is asked about.
   - Seen: it stays as typed, with a tick and only the faint line. So it does for Tienda Nopal.

8. **"Tí", the common misspelling of "ti", isn't seen.**
   - Input: "Gracias a tí por tu tiempo."
   - Right: "Gracias a usted por su tiempo.", or a question, or a word to check by hand.
   - Seen: "Gracias a tí por su tiempo.", with a tick and no mark on "tí". The same goes for a needless
     accent on a listed verb, as in "¿Me dás el link?" and "¿Fuíste?"

### For the owner to decide

These follow README.md, or aren't ruled out by it. Each puts a wrong word under a tick.

- **Should a formal letter's "lo" be asked about with more verbs, for tú and vos?** Tienda Nopal gets "Lo
  agrego al grupo" and "Lo tendremos al tanto" as typed, with no mark to click, though both verbs are listed.
- **Should an unlisted verb after "usted" be named to check by hand?** Tienda Nopal gets "Tú figura como
  titular" and "Si tú se equivoca".
- **Some everyday phrases get only the faint line.** Tienda Nopal gets "Espero que haya recibido el archivo"
  and "¿Sería tan amable…?" as typed. The bank gets "Dale clic al botón" and "Cuando llegue firmas el
  contrato".
- **An unlisted verb in capitals is taken for a name.** "IMPORTANTE: DESHABILITÁ EL PLUGIN" has no mark.
- **Should undo bring answers back?** Delete the whole draft by mistake and press Ctrl+Z. The text returns,
  but an overruled word is back as the page had it, with no notice.
