import test_tabs { css, open_tab }

with test_tabs

test "each word that addresses the reader is tinted, and the strays are marked" {
  tab = open_tab("/")
  tab.type("Draft", "Fijate, contame si podés. Te aviso si tienes «tu» clave, si puede. Llámeme.")
  expect tab.texts(css("mark[data-address=vos]")) == ["Fijate", "contame", "podés"]
  expect tab.texts(css("mark[data-address='vos tu']")) == ["Te"]
  expect tab.texts(css("mark[data-address=tu]")) == ["tienes"]
  expect tab.texts(css("mark[data-address=usted]")) == ["puede", "Llámeme"]
  expect tab.texts(css("mark.uncertain")) == ["puede"]
  expect tab.texts(css("mark.stray")) == ["tienes", "Llámeme"]
  expect tab.texts(css(".verdict")) == ["Mixed: 2 words stray from vos."]
  expect tab.texts(css(".strays li")) == ["tienes is tú", "Llámeme is usted"]
  expect tab.texts(css(".legend li")) == ["vos 3", "vos or tú 1", "tú 1", "usted 1", "uncertain 1"]
}

test "a draft with no strays says what it's in" {
  tab = open_tab("/")
  for (draft, verdict) in [
    ("Avisame si te sirve", "All in vos."),
    ("Te aviso", "All in vos or tú."),
    ("Avisame si puede", "All in vos, apart from 1 uncertain word."),
    ("Avíseme si puede", "All in usted."),
    ("", "No word addresses the reader for certain."),
  ] {
    tab.type("Draft", draft)
    expect tab.texts(css(".verdict")) == [verdict]
    expect tab.count(css(".stray")) == 0
  }
}

test "the draft is still there after a reload" {
  tab = open_tab("/")
  tab.type("Draft", "Avisame")
  tab.reload()
  expect tab.value("Draft") == "Avisame"
}
