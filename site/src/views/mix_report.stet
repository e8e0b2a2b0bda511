// Says whether the draft mixes ways of addressing its reader, and counts the words in each.
import icons { Icon }
import ../checks
import ../editor
import ../grammar/address { Address }
import ../mix { usage }

const groups: List<List<Address>> = [[:vos], [:vos, :tu], [:tu], [:usted]]

// The value of `data-address` that gives a word its color.
pub fn tint(addresses: [Address]) -> Text { addresses.map(address => address.name).join(" ") }

fn label(addresses: [Address]) -> Text { addresses.map(address => address.label).join(" or ") }

pub view MixReport() {
  live certain = editor.usages.filter(used => used.is_certain)
  live suited = Address.all.filter(address => not @certain.any(used => used.strays_from(address)))
  live suspects =
    editor.usages.count(used => not used.is_certain and not used.addresses.has(editor.prevailing))

  <footer>
    <p class="verdict" role="status" class.mixed={not editor.strays.is_empty()}>
      if @certain.is_empty() {
        <Icon name={icons.message_circle}/>
        "No word addresses the reader for certain."
      } else if editor.strays.is_empty() {
        <Icon name={if editor.to_check.is_empty() { icons.check } else { icons.triangle_alert }}/>
        "All in {label(@suited)}"
        if @suspects > 0 {
          ", apart from {@suspects.with_noun("uncertain word", "uncertain words")}"
        }
        if not editor.to_check.is_empty() {
          if @suspects > 0 { " and " } else { ", apart from " }
          {checks.counted(editor.to_check)}
        }
        "."
      } else {
        <Icon name={icons.triangle_alert}/>
        "Mixed: {editor.strays.size.with_noun("word strays", "words stray")} from {editor.prevailing.label}."
      }
    </p>
    if not editor.strays.is_empty() { <Strays/> }
    <div class="meter" aria-hidden="true">
      for index, group in groups key index {
        count = @certain.count(used => used.addresses == group)
        if count > 0 {
          <span data-address={tint(group)} style.flex-grow={count}></span>
        }
      }
    </div>
    <ul class="legend" aria-label="Words that address the reader">
      for index, group in groups key index {
        <li data-address={tint(group)}>
          "{label(group)} " <b>"{@certain.count(used => used.addresses == group)}"</b>
        </li>
      }
      <li class="uncertain">"uncertain " <b>"{editor.usages.size - @certain.size}"</b></li>
    </ul>
  </footer>
}

view Strays() {
  <ul class="strays" aria-label="Strays">
    for word in editor.strays key word.piece.span.start {
      used = usage(word.piece, editor.answers) else continue
      <li data-address={tint(used.addresses)}>
        <span class="tinted" lang="es">{word.piece.span.text}</span>
        " is {label(used.addresses)}"
      </li>
    }
  </ul>
}
