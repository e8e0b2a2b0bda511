// The row of clients. Choosing one converts the message.
import icons { Icon }
import ../client_book
import ../grammar/address { Forms }
import ./clients_dialog { ClientsDialog }

const example = Forms { vos: "avisame", tu: "avísame", usted: "avíseme" }

pub view ClientBar() {
  var is_editing = false

  <div class="clients" role="group" aria-label="Who is it for?">
    <span class="prompt">"Who is it for?"</span>
    for index, client in client_book.all key index {
      gender = client.gender_in_use()
      detail = if gender == :not_said { Text("") } else { ", {gender.label}" }
      <button
        class="plain client"
        data-address={client.address.name}
        aria-label="{client.title()}, {client.address.label}{detail}"
        aria-pressed={index == client_book.chosen_index}
        on.click={client_book.choose(index)}
      >
        <b>{client.title()}</b>
        <span lang="es"><i>{client.address.label}</i> " · {example.said_to(client.address)}"</span>
        if gender != :not_said { <small>{gender.label}</small> }
      </button>
    }
    <button class="ghost" on.click={@is_editing = true}>
      <Icon name={icons.pencil}/>"Edit clients"
    </button>
  </div>
  if @is_editing { <ClientsDialog on.close={@is_editing = false}/> }
}
