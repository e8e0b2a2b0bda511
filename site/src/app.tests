import test_tabs { BrowserTab, css, open_tab }
import ./helpers {
  letter, open_pasted, open_with, set_gender, ticks, tu_client, usted_client, vos_client,
}

with test_tabs

test "each word that addresses the reader is tinted, and the strays are marked" {
  tab = open_tab("/")
  tab.type("Draft", "Fijate, contame si podés. Te aviso si tienes «tu» clave, si puede. Llámeme.")
  expect tab.texts(css("mark[data-address=vos]")) == ["Fijate", "contame", "podés"]
  expect tab.texts(css("mark[data-address='vos tu']")) == ["Te"]
  expect tab.texts(css("mark[data-address=tu]")) == ["tienes"]
  expect tab.texts(css("mark[data-address=usted]")) == ["puede", "Llámeme"]
  expect tab.texts(css("mark.uncertain")) == ["puede"]
  expect tab.texts(css("mark.stray")) == ["tienes", "Llámeme"]
  expect tab.texts(css(".verdict")) == ["Mixed: 2 words stray from vos."]
  expect tab.texts(css(".strays li")) == ["tienes is tú", "Llámeme is usted"]
  expect tab.texts(css(".legend li")) == ["vos 3", "vos or tú 1", "tú 1", "usted 1", "uncertain 1"]
  expect tab.texts(css(".tints .verbatim")) == ["«tu»"]
}

test "a draft with no strays says what it's in" {
  tab = open_tab("/")
  for (draft, verdict) in [
    ("Avisame si te sirve", "All in vos."),
    ("Te aviso", "All in vos or tú."),
    ("Avisame si puede", "All in vos, apart from 1 uncertain word."),
    ("Avíseme si puede", "All in usted."),
    ("", "No word addresses the reader for certain."),
  ] {
    tab.type("Draft", draft)
    expect tab.texts(css(".verdict")) == [verdict]
    expect tab.count(css(".stray")) == 0
  }
}

test "the draft is still there after a reload" {
  tab = open_tab("/")
  tab.type("Draft", "Avisame")
  tab.reload()
  expect tab.value("Draft") == "Avisame"
}

test "Clear and the examples ask before they discard someone's own writing" {
  tab = open_tab("/")
  tab.click("Clear")
  expect tab.value("Draft") == "" and tab.is_focused("Draft")
  tab.type("Draft", "Avisame")
  tab.click("Examples")
  tab.click("A formal proposal")
  tab.click("Cancel")
  expect tab.value("Draft") == "Avisame"
  tab.click("Clear")
  tab.click("Discard")
  expect tab.value("Draft") == ""
}

fn copied_letter(tab: BrowserTab) -> Text {
  tab.click("Copy")
  tab.copied() else ""
}

test "the example in README.md runs as it's shown" {
  tab = open_tab("/")
  tab.click("Clear")
  tab.type("Draft", "Hola, Ana. Si podés, avisame cuando tengas tu clave. Mañana te llamo.")
  tab.click(tu_client)
  expect letter(tab) == "Hola, Ana. Si puedes, avísame cuando tengas tu clave. Mañana te llamo."
  tab.click(usted_client)
  expect tab.texts(css(".question")) == ["te"]
  tab.click("la: direct object, to a woman")
  expect ticks(tab).1
  expect copied_letter(tab)
    == "Hola, Ana. Si puede, avíseme cuando tenga su clave. Mañana la llamo."
}

test "the first example is converted for a bank" {
  tab = open_tab("/")
  tab.click(usted_client)
  expect copied_letter(tab) == """
    Hola, Ximena:

    Ya le mandé las pruebas de su tienda. Cuando pueda, mírelas y avíseme si quiere cambiar algo. Si tiene dudas, escríbame o llámeme.

    Me dijo «fijate si podés apurarlo», así que corra `npm run demo` y cuéntemelo todo. ¿Puede reunirse el jueves?

    ¡Cuento con usted!
    """
}

test "the formal proposal is converted for the cooperative" {
  tab = open_tab("/")
  tab.click("Examples")
  tab.click("A formal proposal")
  tab.click(vos_client)
  for choice in [
    "Te: object",
    "pediste: pedir, preterite",
    "tu: possessive",
    "te: object",
    "te preocupes: preocupar, subjunctive",
    "necesitás: necesitar, present",
  ] {
    tab.click(choice)
  }

  expect copied_letter(tab) == """
    Estimada ingeniera Paz:

    Te envío la propuesta que vos nos pediste. Revisala con tu equipo y decinos qué te parece.

    No te preocupes por los plazos: el presupuesto tiene validez hasta marzo. Si necesitás más detalles, escribinos.

    Será un gusto trabajar con vos.
    """
  expect tab.texts(css(".done")) == ["12 words converted, and no questions left."]
}

test "the instructions are converted for Mexico" {
  tab = open_tab("/")
  tab.click("Examples")
  tab.click("Instructions, with code")
  tab.click(tu_client)
  expect copied_letter(tab) == """
    > ¿Me puedes decir cómo lo instalo?

    ¡Claro! Descárgalo de https://coop.example/tu-tienda, ábrelo y ejecuta esto:

    ```
    tienda instalar --usuario vos
    ```

    Si ves "No tienes permiso", no te preocupes: pídeselo a Lucas y deployá de nuevo. Después te llamo.
    """
}

test "the tints lie exactly under the draft, and nothing overflows a phone" {
  tab = open_tab("/")
  tab.resize(360, 740)
  tab.paste("Draft", "\n{"palabralarguísima".repeat(9)}\n\n")
  expect tab.bounding_box("Draft").width == tab.bounding_box(css(".tints")).width
  expect tab.bounding_box("Draft").height == tab.bounding_box(css(".tints")).height
  expect not tab.overflows_horizontally(css("html"))
}

test "the editor goes on working when nothing can be saved" {
  tab = open_tab("/")
  tab.set_storage_full(true)
  tab.type("Draft", "Avisame si pagas")
  tab.click(usted_client)
  tab.click("paga: pagar, present")
  expect letter(tab) == "Avíseme si paga"
}

test "random use doesn't break the page" {
  set_time_limit(120s)
  open_tab("/").run_random_steps(60)
}

test "the meter is divided as the words are" {
  tab = open_tab("/")
  tab.type("Draft", "Fijate, contame si podés. Llámeme.")
  vos_width = tab.bounding_box(css(".meter [data-address=vos]")).width
  usted_width = tab.bounding_box(css(".meter [data-address=usted]")).width
  expect (vos_width / usted_width * 10.0).round() == 30.0
  expect tab.count(css(".meter span")) == 2
}

test "in an even mix, the strays are the words that the client doesn't expect" {
  tab = open_tab("/")
  tab.type("Draft", "podés, puedes")
  expect tab.texts(css("mark.stray")) == ["podés"]
  tab.click(vos_client)
  expect tab.texts(css("mark.stray")) == ["puedes"]
  expect tab.texts(css(".client span")) == ["vos · avisame", "tú · avísame", "usted · avíseme"]
}

test "an unlisted verb keeps both sheets from their ticks, and Copy warns of it" {
  tab = open_with("Gracias a usted.", usted_client)
  expect ticks(tab) == (true, true)
  tab.paste("Draft", " Quiero felicitarte.")
  expect ticks(tab) == (false, false)
  expect tab.texts(css(".verdict")) == ["All in usted, apart from 1 word to check by hand."]
  expect copied_letter(tab) == "Gracias a usted. Quiero felicitarte."
  expect tab.is_visible("Copied, with 1 word to check by hand.")
}

test "whatever else a draft holds, the letter has a tick just when nothing is left to do" {
  set_time_limit(120s)
  tab = open_with("", usted_client)
  for opening in ["Hola.", "Avíseme.", "Fijate, dime."] {
    for question in ["", " Si pagas."] {
      for unlisted in ["", " Deployá."] {
        tab.type("Draft", "{opening}{question}{unlisted}")
        is_finished = question.is_empty() and unlisted.is_empty()
        expect ticks(tab) == (opening == "Avíseme." and unlisted.is_empty(), is_finished)
        expect tab.texts(css(".note i")).has("Deployá") == not unlisted.is_empty()
        tab.click("Copy")
        expect tab.is_visible("Copied.") == is_finished
        tab.reload()
      }
    }
  }
}

test "a word after a quotation mark that's never closed is named, until the mark is closed" {
  tab = open_with(`Elegimos el plan "Pro. Avisame mañana.`, usted_client)
  expect tab.texts(css(".note"))
    == ["After a quotation mark that's never closed, so check by hand: Avisame"]
  expect ticks(tab) == (false, false)
  expect copied_letter(tab) == `Elegimos el plan "Pro. Avisame mañana.`
  expect tab.is_visible("Copied, with 1 word to check by hand.")

  tab.type("Draft", `Elegimos el plan "Pro". Avisame mañana.`)
  expect ticks(tab) == (true, true) and tab.count(css(".note")) == 0
  expect copied_letter(tab) == `Elegimos el plan "Pro". Avíseme mañana.`
  expect tab.is_visible("Copied.")
}

test "words that are run together are named, for a client that they don't suit" {
  tab = open_with("Avisame/escribime mañana.", usted_client)
  expect letter(tab) == "Avisame/escribime mañana."
  expect tab.texts(css(".note"))
    == ["Run together with another word, so check by hand: Avisame, escribime"]
  expect tab.texts(css(".done")) == ["0 words converted, and 2 words to check by hand."]
  tab.click(vos_client)
  expect ticks(tab).1 and tab.count(css(".note")) == 0
}

test "an address, a quotation and a closed block raise no warning" {
  tab = open_with("Mirá https://coop.ar/tu/cuenta y «avisame».", usted_client)
  expect letter(tab) == "Mire https://coop.ar/tu/cuenta y «avisame»."
  expect ticks(tab) == (true, true) and tab.count(css(".note")) == 0
  tab.type("Draft", "```\ngit commit -m avisame```\nY avisame.")
  expect ticks(tab) == (true, true) and tab.count(css(".note")) == 0
}

test "every reason is given at once, beside a question, and each word is counted" {
  tab = open_with("Avíseme si pagas. Deployá, vos/vos.", usted_client)
  tab.paste("Draft", "\nTotal = 500, avisame\n«Mirá\n\n`Fijate")
  expect tab.texts(css(".note")) == [
    "Not on the verb list, so check by hand: Deployá",
    "Run together with another word, so check by hand: vos",
    "On a line that was taken for code, so check by hand: avisame",
    "After a quotation mark that's never closed, so check by hand: Mirá",
    "After a backtick or a fence that's never closed, so check by hand: Fijate",
  ]
  expect tab.texts(css(".verdict"))
    == ["All in usted, apart from 1 uncertain word and 6 words to check by hand."]
  tab.click("Copy")
  expect tab.is_visible(
    "Copied, with 1 uncertain word still as typed and 6 words to check by hand."
  )
}

test "the words to check by hand are named by reason, in order, and go by the client's gender" {
  tab = open_pasted(
    "Te mantendremos informado. Esperamos lograrlo contactar. Avisame/escribime.",
    usted_client,
  )
  run_together = "Run together with another word, so check by hand: Avisame, escribime"
  set_gender(tab, "a woman")
  expect tab.texts(css(".done")) == ["1 word converted, and 4 words to check by hand."]
  expect tab.texts(css(".note")) == [
    "Not in this client's gender, so check by hand: informado",
    "Not on the verb list, so check by hand: lograrlo",
    run_together,
  ]
  expect tab.texts(css(".offers button")) == ["Add “lograr”"]
  set_gender(tab, "a man")
  expect tab.texts(css(".note")) == [run_together]
}

test "a letter to a woman has no tick while a guess hides a lo" {
  tab = open_with(`Elegimos el plan "Pro. Lo llamo mañana.`, usted_client)
  expect ticks(tab).1
  set_gender(tab, "a woman")
  expect not ticks(tab).1
  expect tab.texts(css(".note"))
    == ["After a quotation mark that's never closed, so check by hand: Lo"]
}
