import unicode
import ../helpers { named, to_her }

// The emoji goes in place of each 👉.
const message = """
  👉Tenés, 👉 Ingresá 👉podés 👉 puedes 👉 Deshabilitá 👉deshabilitá. Avisame👉Avisame👉(ya).
  Pasos:👉Mirá, listo.👉Mirá /👉Mirá 👉'podés' 👉"vos" 👉Vos/vos. Y lo 👉 espero, con👉 vos, a 👉 Ud. 👉
  👉Lo esperamos 👉 pruebas, 'sí'👉 y vos 'no'

      👉Tenés
  """

fn expect_read_alike(all_emoji: [Text]) {
  (letter, to_check) = (to_her(message), named(message, gender: :woman))
  for emoji in all_emoji {
    typed = message.replace("👉", emoji)
    expect (to_her(typed), named(typed, gender: :woman)) == (letter.replace("👉", emoji), to_check)
  }
}

test "words are read alike beside each of Unicode's emoji, in either style" {
  set_time_limit(120s)
  style = each("", "\u{fe0f}", "\u{fe0e}")
  ranges = unicode.property_ranges("Emoji") else panic("Unicode has this property")

  // The ASCII ones are emoji only in keycaps.
  for range in ranges.chunks(2).filter(it => it[0] > 127) {
    expect_read_alike(List.filled_by(range[1] - range[0] + 1, at => "{Char(range[0] + at)}{style}"))
  }
}

test "words are read alike beside keycaps, flags, skin tones and joined emoji" {
  for key in "0123456789#*".char_list() {
    expect_read_alike(["{key}\u{fe0f}\u{20e3}", "{key}\u{20e3}"])
  }

  expect_read_alike([
    "🇦🇷",
    "🏴\u{e0067}\u{e0062}\u{e0073}\u{e0063}\u{e0074}\u{e007f}",
    "👍🏽",
    "👩\u{200d}💻",
    "❤\u{fe0f}\u{200d}🔥",
    "🤷🏽\u{200d}♀\u{fe0f}",
  ])
}
