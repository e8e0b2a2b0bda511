import test_tabs { css }
import ../helpers { letter, open_with, set_gender, tu_client, usted_client }

with test_tabs

test "a new client is chosen, and kept after a reload" {
  tab = open_with("Fíjate", usted_client)
  tab.click("Edit clients")
  tab.click("Add a client")
  expect tab.is_focused("Name of client 4")
  tab.type("Name of client 4", "Radio Sur")
  tab.type("Address of client 4", "vos")
  tab.click("Done")
  tab.reload()
  expect tab.texts(css("#letter-title")) == ["For Radio Sur, in vos"]
  expect letter(tab) == "Fijate"
}

test "a client that's left without a name can still be chosen" {
  tab = open_with("Fíjate", tu_client)
  tab.click("Edit clients")
  tab.click("Add a client")
  tab.press("escape")
  tab.click("Unnamed client, usted")
  expect letter(tab) == "Fíjese"
}

test "removing a client keeps the choice if it can, and the last one stays" {
  tab = open_with("Fijate", tu_client)
  tab.click("Edit clients")
  tab.double_click("Remove La cooperativa")
  expect tab.texts(css(".client b")) == ["Tienda Nopal", "Banco del Litoral"]
  expect letter(tab) == "Fíjate"
  tab.click("Remove Tienda Nopal")
  expect letter(tab) == "Fíjese"
  expect tab.is_disabled("Remove Banco del Litoral")
}

test "a saved list that's been damaged gives way to the first one" {
  tab = open_with("Fijate", usted_client)
  tab.store(:local, "clients", `{"all":[],"chosen_index":3}`)
  tab.reload()
  expect tab.count(css(".client")) == 3 and letter(tab) == "Fíjate"
}

test "only an usted client has a gender, which is saved and shown on its button" {
  tab = open_with("", usted_client)
  expect tab.count(css(".client small")) == 0
  set_gender(tab, "a woman")
  tab.reload()
  expect tab.texts(css(".client[aria-pressed=true] small")) == ["a woman"]
  expect tab.is_visible("Banco del Litoral, usted, a woman")

  tab.click("Edit clients")
  tab.type("Name of client 3", "Dra. Paz")
  tab.type("Address of client 3", "tú")
  expect tab.count(css(".client small")) == 0 and tab.count(css("dialog select")) == 3
  tab.type("Address of client 3", "usted")
  tab.click("Add a client")
  expect tab.value("Gender of client 3") == "woman"
    and tab.value("Gender of client 4") == "not_said"
  expect tab.texts(css(".client small")) == ["a woman"]
}

test "a gender can be chosen and seen on a phone" {
  tab = open_with("", usted_client)
  tab.resize(360, 740)
  tab.click("Edit clients")
  tab.type("Gender of client 3", "a woman")
  expect not tab.overflows_horizontally(css("dialog"))
  expect tab.bounding_box("Name of client 3").width >= 150.0
  tab.click("Done")
  expect tab.is_visible(css(".client small", text: "a woman"))
  expect not tab.overflows_horizontally(css(".client[aria-pressed=true]"))
  expect not tab.overflows_horizontally(css("html"))
}

test "what was saved before clients had genders still loads" {
  tab = open_with("", usted_client)
  tab.store(:local, "verbs", `"tocar\n"`)
  tab.store(
    :local,
    "draft",
    `{"text":"Te llamo, tocá. Te espero.","answers":[[0,{"reader":{"vos":"Te","tu":"Te","usted":"Lo"}}]]}`,
  )
  tab.store(
    :local,
    "clients",
    `{"all":[{"name":"Radio Sur","address":"vos"},{"name":"Banco del Litoral","address":"usted"}],"chosen_index":1}`,
  )
  tab.reload()
  expect tab.texts(css(".client b")) == ["Radio Sur", "Banco del Litoral"]
  expect letter(tab) == "Lo llamo, toque. Te espero." and tab.texts(css(".question")) == ["Te"]
  tab.click("Edit clients")
  expect tab.value("Gender of client 2") == "not_said"
}
