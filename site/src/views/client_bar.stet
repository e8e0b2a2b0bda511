// The row of clients. Choosing one converts the message.
import ../client_book
import ../grammar/address { Forms }

const example = Forms { vos: "avisame", tu: "avísame", usted: "avíseme" }

pub view ClientBar() {
  <div class="clients" role="group" aria-label="Who is it for?">
    <span class="prompt">"Who is it for?"</span>
    for index, client in client_book.all key index {
      <button
        class="plain client"
        data-address={client.address.name}
        aria-label="{client.title()}, {client.address.label}"
        aria-pressed={index == client_book.chosen_index}
        on.click={client_book.choose(index)}
      >
        <b>{client.title()}</b>
        <span lang="es"><i>{client.address.label}</i> " · {example.said_to(client.address)}"</span>
      </button>
    }
  </div>
}
