import test_tabs { BrowserTab, css, open_tab }
import ../helpers { add_verb, letter, made_up_verbs, open_with, usted_client }

with test_tabs

fn paste_verbs(tab: BrowserTab, lines: Str) {
  tab.click("Paste verbs")
  tab.paste("Verbs, one to a line", lines)
  tab.click("Add these verbs")
}

test "the good lines are added, the others are named, and a copy works in a fresh browser" {
  tab = open_tab("/")
  expect tab.is_disabled("Copy my verbs")
  paste_verbs(tab, "tocar\nforzar like contar\n\navisar\nmedir like contar\nforzar")
  expect tab.texts(css("dialog [role=status]")) == ["2 verbs added, and 3 lines refused."]
  expect tab.texts(css(".refused li")) == [
    "Line 4, avisar: That verb is already built in.",
    "Line 5, medir like contar: That model doesn't fit this verb.",
    "Line 6, forzar: That verb has already been added.",
  ]
  tab.click("Close")
  tab.click("Copy my verbs")
  copied = tab.copied() else ""
  expect copied == "forzar like contar\ntocar"

  fresh = open_tab("/", browser: "a colleague's")
  fresh.type("Draft", "Forzá y tocá.")
  fresh.click(usted_client)
  expect letter(fresh) == "Forzá y tocá."
  paste_verbs(fresh, copied)
  expect fresh.texts(css("dialog [role=status]")) == ["2 verbs added."]
  expect letter(fresh) == "Fuerce y toque."
}

test "300 verbs can be added, and a 301st is refused either way" {
  set_time_limit(120s)
  tab = open_with("Zuvulí y tocá.", usted_client)
  paste_verbs(tab, (made_up_verbs + ["tocar"]).join("\n"))
  expect tab.texts(css(".refused li")) == ["Line 301, tocar: No more than 300 verbs can be added."]
  tab.click("Close")
  add_verb(tab, "tocar")
  expect tab.texts(css("dialog .danger")) == ["No more than 300 verbs can be added."]
  tab.reload()
  expect tab.texts(css("#verbs-title")) == ["The 457 verbs it knows"]
  expect tab.texts(css(".unlisted")) == ["tocá"] and tab.texts(css(".question")) == ["Zuvulí"]
}
