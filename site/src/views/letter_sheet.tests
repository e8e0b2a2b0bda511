import test_tabs { css, open_tab }
import ../grammar/helpers as grammar { lookalike_sentences, reference_verbs }
import ../helpers {
  letter, open_pasted, open_with, set_gender, ticks, tu_client, usted_client, vos_client,
}

with test_tabs

test "choosing a client converts the message, and leaves the draft alone" {
  tab = open_with("Si podés, avisame cuando quieras.", tu_client)
  expect letter(tab) == "Si puedes, avísame cuando quieras."
  expect tab.texts(css(".changed")) == ["puedes", "avísame"]
  expect tab.texts(css(".kept")) == ["quieras"]
  tab.click(usted_client)
  expect letter(tab) == "Si puede, avíseme cuando quiera."
  expect tab.texts(css("#letter-title")) == ["For Banco del Litoral, in usted"]
  expect tab.texts(css(".client[aria-pressed=true] b")) == ["Banco del Litoral"]
  tab.click(vos_client)
  expect letter(tab) == "Si podés, avisame cuando quieras."
  expect tab.value("Draft") == "Si podés, avisame cuando quieras."
}

test "what's left alone is marked by why" {
  tab = open_with("Deployá «podés» y `vos` con las pruebas si pagas.", usted_client)
  expect letter(tab) == "Deployá «podés» y `vos` con las pruebas si pagas."
  expect tab.texts(css(".letter .verbatim")) == ["«podés»", "`vos`"]
  expect tab.texts(css(".unlisted")) == ["Deployá"]
  expect tab.texts(css(".faint")) == ["pruebas"]
  expect tab.texts(css(".question")) == ["pagas"]
}

test "a moot, set aside or left word has the faint line, unless it's both moot and set aside" {
  tab = open_pasted("Si puede, mirá las pruebas. Es tu turno.", usted_client)
  tab.click("su")
  tab.click("tu: leave as typed")
  expect letter(tab) == "Si puede, mire las pruebas. Es tu turno." and ticks(tab).1
  expect tab.texts(css(".faint")) == ["puede", "pruebas", "tu"]
  expect tab.texts(css(".unmarked")) == ["Es"]
  expect tab.texts(css(".note")) == ["Probably not about your reader, so left as typed: pruebas"]
}

test "Copy takes the converted message with its spacing, and warns of open questions" {
  tab = open_with("Hola:\n\n  Avisame  ya.\n", usted_client)
  tab.click("Copy")
  expect tab.copied() == "Hola:\n\n  Avíseme  ya.\n"
  expect tab.is_visible("Copied.")
  tab.type("Draft", "Te llamo")
  tab.click("Copy")
  expect tab.copied() == "Te llamo"
  expect tab.is_visible("Copied, with 1 uncertain word still as typed.")
}

test "an empty draft has nothing to copy" {
  tab = open_with(" ", vos_client)
  expect tab.is_disabled("Copy")
  expect tab.is_visible("Write or paste a draft, and it appears here in vos.")
}

// The tests of the rules run as native code, so these two try the JavaScript that people get.
test "the page converts every verb's command as the reference has it" {
  commands = reference_verbs
    .filter_map(verb => verb.command_with("noslo", "noslo"))
    // "Vénoslo" is from ver for vos, but may be from ir for tú, so it waits.
    .filter(forms => forms.vos != "vénoslo")
  tab = open_pasted(commands.map(forms => forms.vos).join(", "), tu_client)
  expect letter(tab) == commands.map(forms => forms.tu).join(", ")
  tab.click(usted_client)
  expect letter(tab) == commands.map(forms => forms.usted).join(", ")
}

test "the page copies nouns, quotations and code just as they were typed" {
  kept = lookalike_sentences.join("\n") + """


    «mirá (el anexo);
    avisame», ‘dijo ‘sí’ y avisame’ y los '90
    > pa' vos

        x = 1
        avisame
    ```\{r}
    vos
    ```
    """
  tab = open_pasted("{kept}\nAvisame.", usted_client)
  tab.click("Copy")
  expect tab.copied() == "{kept}\nAvíseme."
}

test "an indented paragraph, an item of a list and a price aren't passed over as code" {
  tab = open_pasted(
    "Hola:\n\n\tAyer pediste esto.\n\n- Revisá el contrato (anexo A);\n$ 500 si podés",
    usted_client,
  )
  expect tab.texts(css(".question")) == ["pediste", "Revisá", "podés"]
  tab.click("pidió: pedir, preterite")
  expect letter(tab).contains("Ayer pidió esto.")
}

test "the page asks about flags, units and unclear pronouns, and converts what's around them" {
  tab = open_pasted(
    "Corré docker -ti. Van 10 ud. y <<si podés>>. Tu no sabés. Tratame de vos. Cuento con *vos*.",
    usted_client,
  )
  expect tab.texts(css(".question")) == ["ti", "Tu", "vos"]
  expect tab.texts(css(".why"))
    == ["It might be code, or part of a longer word. Convert it only if it's about your reader."]
  tab.click(tu_client)
  expect tab.texts(css(".question")) == ["ud.", "vos"]
  expect letter(tab)
    == "Corre docker -ti. Van 10 ud. y <<si podés>>. Tu no sabes. Tratame de vos. Cuento *contigo*."
}

test "an unlisted verb with te is marked, and ordinary words that end like one aren't" {
  tab = open_with("Gracias a usted. Quiero felicitarte.", usted_client)
  expect letter(tab) == "Gracias a usted. Quiero felicitarte."
  expect tab.texts(css(".unlisted")) == ["felicitarte"]
  tab.type("Draft", "Suerte con la parte fuerte.")
  expect tab.count(css(".letter span")) == 0
}

test "te becomes lo or la with no question once the client's gender is said" {
  draft = "Te llamo mañana y te espero en la oficina. Te mantengo al tanto."
  tab = open_pasted(draft, usted_client)
  expect tab.texts(css(".count")) == ["3 to answer"]
  set_gender(tab, "a woman")
  for _ in 0..2 {
    expect letter(tab) == "La llamo mañana y la espero en la oficina. La mantengo al tanto."
    expect ticks(tab).1
    tab.reload()
  }

  set_gender(tab, "a man")
  expect letter(tab) == "Lo llamo mañana y lo espero en la oficina. Lo mantengo al tanto."
  set_gender(tab, "not said")
  expect letter(tab) == draft and tab.texts(css(".count")) == ["3 to answer"]
  tab.click(tu_client)
  expect letter(tab) == draft and ticks(tab).1
}

test "a click overrules the lo or la that a gender gave" {
  tab = open_with("TE ESPERO. Te ayudo.", usted_client)
  set_gender(tab, "a man")
  expect letter(tab) == "LO ESPERO. Lo ayudo." and ticks(tab).1
  tab.click("Lo")
  expect tab.texts(css(".choice[aria-pressed=true] b")) == ["Lo"]
  tab.click("Le: to or for the reader")
  expect letter(tab) == "LO ESPERO. Le ayudo."
  set_gender(tab, "a woman")
  expect letter(tab) == "LA ESPERO. Le ayudo."
  tab.click("LA")
  tab.click("TE: leave as typed")
  expect letter(tab) == "TE ESPERO. Le ayudo."
}

test "a client in tú is written to as if no gender had been said" {
  tab = open_with("Te llamo.", usted_client)
  set_gender(tab, "a woman")
  tab.click("Edit clients")
  tab.type("Address of client 3", "tú")
  tab.click("Done")
  tab.click("Te")
  expect letter(tab) == "Te llamo." and tab.count(css(".choice")) == 4
  expect tab.count(css(".choice[aria-pressed=true]")) == 0
}

test "choosing another client or gender and going back leaves the letter as it was" {
  set_time_limit(120s)
  tab = open_pasted(
    "Te agrego y te veo. Lo llamo y lo acabo de invitar. Te espero, la saludo, lo ayudo.",
    usted_client,
  )
  tab.click("Lo: direct object, to a man")
  set_gender(tab, "a woman")
  for choice in [
    "le: to or for the reader",
    "La: direct object, to a woman",
    "la: direct object, to a woman",
  ] {
    tab.click(choice)
  }

  expected = "La agrego y le veo. La llamo y la acabo de invitar. La espero, la saludo, lo ayudo."
  saved = tab.stored(:local, "draft")
  for gender in ["a man", "not said"] {
    set_gender(tab, gender)
    expect letter(tab) != expected
    set_gender(tab, "a woman")
    for client in [vos_client, tu_client] { tab.click(client) }
    tab.click("{usted_client}, a woman")
    expect letter(tab) == expected and tab.texts(css(".question")) == ["lo"]
    expect tab.stored(:local, "draft") == saved
  }
}

test "a gender that's set in another tab keeps this one's answers, and changes its letter" {
  first = open_with("Te agrego y te llamo.", usted_client)
  second = open_tab("/")
  second.click("Edit clients")
  first.click("Lo: direct object, to a man")
  second.type("Gender of client 3", "a woman")
  expect letter(first) == "La agrego y la llamo." and letter(second) == letter(first)
}

test "an informado that doesn't suit the client is named to check by hand" {
  tab = open_pasted("Te mantendremos informado.", usted_client)
  set_gender(tab, "a woman")
  expect letter(tab) == "La mantendremos informado." and not ticks(tab).1
  expect tab.texts(css(".note")) == ["Not in this client's gender, so check by hand: informado"]
  tab.click("Copy")
  expect tab.is_visible("Copied, with 1 word to check by hand.")
  for draft in ["Te mantendremos informada.", "Mantengo informado al equipo."] {
    tab.type("Draft", draft)
    expect ticks(tab).1
  }

  set_gender(tab, "a man")
  tab.type("Draft", "Te mantendremos informado.")
  expect letter(tab) == "Lo mantendremos informado." and ticks(tab).1
}

test "a word is seen straight after an emoji that's made of several characters" {
  (warning, arrow, one) = ("⚠\u{fe0f}", "➡\u{fe0f}", "1\u{fe0f}\u{20e3}")
  tab = open_pasted(
    "{warning}Tenés que firmar. {arrow}Registrate acá. {one}Ingresá a la web.",
    usted_client,
  )
  expect letter(tab) == "{warning}Tiene que firmar. {arrow}Regístrese acá. {one}Ingrese a la web."
  expect ticks(tab).1
  tab.type("Draft", "{warning} Deshabilitá el plugin.")
  expect tab.texts(css(".done")) == ["0 words converted, and 1 word to check by hand."]
  set_gender(tab, "a woman")
  tab.type("Draft", "❤\u{fe0f}Lo esperamos.")
  expect tab.texts(css(".question")) == ["Lo"]
}
