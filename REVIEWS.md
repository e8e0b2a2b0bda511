# Reviews

## 2027-01-09, of a134270

I ran about 250 hand-written drafts through the rules, and tried the page in Chromium: switching clients
and genders, adding and removing verbs, editing answered sentences, reloading, full storage, a damaged
save, and a letter of 64,000 characters. 60,000 random mixes of words, marks and odd characters raised
no panic, and each could be answered to its end. No draft, client or verb was lost in ordinary use, and
no claim was seen to be false. I didn't try two tabs at once.

Each result below was seen in the page. The client is Banco del Litoral (usted) unless another is named.
"A tick" means that the letter has its tick, and that no question or word to check by hand is left.

### Bugs, worst first

1. **A letter to a woman gets its tick while it calls her "lo" with one of the ten verbs.**
   - Input, for a woman, with the pronoun attached to an earlier verb: "Disculpe por no haberlo llamado
     antes.", "Esperamos poderlo ayudar.", "Es un gusto volverlo a saludar." or "Queremos seguirlo
     acompañando." Or with a word between the verbs: "Lo paso mañana a saludar.", "Lo acabo recién de
     llamar." or "Lo vamos a asesorar y acompañar."
   - Right: a question, which gives "haberla", "poderla" or "La paso", and no tick until it's answered.
     That's the ticket's first must-hold rule. README.md says that such a pronoun is found "behind other
     verbs", and excuses only an aside or a misspelling.
   - Seen: each stays as typed, with a tick. The word has no mark, so it can't be clicked either. A man
     gets "Disculpe por no haberla llamado antes." in the same way.

2. **After "al", an infinitive keeps its "te" for usted, under a tick.**
   - Input: "Al registrarte, aceptás los términos." So too "Al conectarte vas a ver tu panel." and "Al
     llamarte me cortó."
   - Right: "Al registrarse, acepta los términos.", or a question. "Al" with an infinitive is everyday
     Spanish, and "registrarte" can't be a noun or about anyone but the reader. SPEC.md has the page
     tint every such word and mark the strays.
   - Seen: "Al registrarte, acepta los términos.", with a tick, and "registrarte" listed as "Probably not
     about your reader". "Gracias a usted. Al registrarte, avíseme." is called "All in usted.", with a
     tick on both sheets.

3. **A "tú" that lacks its accent becomes "su" unasked.**
   - Input: "Tu siempre dices eso." or "Tu dime cuándo."
   - Right: "Usted siempre dice eso." and "Usted dígame cuándo.", or a question, as README.md promises
     for the "tu" of "tu no puedes".
   - Seen: "Su siempre dice eso." and "Su dígame cuándo.", with a tick. La cooperativa gets "Tu siempre
     decís eso.", with a tick.

4. **A verb for tú after "la" is set aside as a noun that it can't be.**
   - Input: "¿Me la mandas hoy?" or "Si la pruebas, avísame."
   - Right: "¿Me la manda hoy?" and "Si la prueba, avíseme.", or a question. README.md gives the faint line
     to what looks like a noun, as "las pruebas" does, but "la" can't be a plural's article.
   - Seen: "¿Me la mandas hoy?" and "Si la pruebas, avíseme.", with a tick, and the verb listed as
     "Probably not about your reader".

5. **The one-word label of a Markdown link is left in vos, with no warning.**
   - Input: "[Registrate](https://coop.ar/alta) y avisame."
   - Right: "[Regístrese](https://coop.ar/alta) y avíseme.", or a question, or a word to check by hand. The
     client reads the label, which is neither code nor part of the address.
   - Seen: "[Registrate](https://coop.ar/alta) y avíseme.", with a tick. The label is drawn as code, and
     can't be clicked. "Avisame(si podés)." likewise gives "Avisame(si puede)."

6. **"Vos" becomes "tú" where a preposition governs it.**
   - Input, for Tienda Nopal: "Quiero hablar con Ana y vos."
   - Right: "Quiero hablar con Ana y contigo.", or a question.
   - Seen: "Quiero hablar con Ana y tú.", with a tick.

### For the owner to decide

These follow README.md, and may be deliberate. Each but the last puts a wrong word under a tick.

- **Should a faint line hold back the tick?** "Si necesitás una avisame" and "Para mi tenés razón" keep
  their vos. A man gets "Cuando llegue la espera Ana", "Cuando pueda la trato de llamar" and "Si quiere
  la llamare". Once seleccionar is added, "Si las seleccionas" stays. Copy warns of none of them.
- **Should a lost overruling be asked about again?** For a woman, change the "La" of "Te llama mucho la
  atención." to "Le". Then type "Hola." and Enter before it, or add a letter to it and delete that. It's
  "La llama mucho la atención." again, with no notice.
- **"Te" can get the wrong pronoun unasked.** A woman gets "La llama mucho la atención" and "La mantengo
  su precio". She also gets "Le paso a buscar", where an Argentine would write "La".
- **A woman can still be addressed as a man:** "Lo vamos, sin falta, a llamar", "Estimado cliente: lo veo
  mañana" and "La mantengo informado". The first breaks the ticket's must-hold rule too.
- **Common unlisted verbs have no mark.** "Generá una clave" and "Deployalo hoy" reach the bank as typed.
- **Added verbs can give wrong words.** With beber, "Ropa de bebé" becomes "Ropa de beba". Jugar is
  accepted as regular, and "Jugás" becomes "Juga".
- **Prose that's taken for code or a quotation can pass with no warning.** That goes for the "Te" of
  "Hola.Te veo mañana.", for `Puso "urgente. Te veo y deployá.`, and for an indented paragraph whose
  second line starts in lower case. So it does for whole paragraphs between a stray `"` and a later `24"`.
- **Unmarked quotations, code and English convert.** "Ana escribió: podés venir" gets "puede",
  `f(x, vos)` becomes `f(x, usted)`, and "The app uses it" becomes "The app use it".
- **An answer can outlive its meaning.** For Tienda Nopal, "Puede venir." answered as "Puedes" stays so
  after "Hablé con Ana." is pasted before it. Of two identical sentences, delete the first, and the
  second takes its answer in place of its own.
- **A long run with no space freezes the page.** Pasting 60,000 characters of "12,5;12,5;…" took about
  half a minute.
