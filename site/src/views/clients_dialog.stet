// Adds, renames and removes clients. Each change is saved as it's made.
import icons { Icon }
import widgets/dialog
import ../client_book
import ../clients { Client }
import ../grammar/address { Address }
import ../grammar/gender { Gender }

pub view ClientsDialog(on.close) {
  <dialog.Dialog class="wide" aria-labelledby="clients-title" on.close={on.close()}>
    <h2 id="clients-title">"Your clients"</h2>
    <p class="muted">
      "Say how each expects to be addressed. For usted, a man is “lo” and a woman “la”. "
      "They're kept in this browser."
    </p>
    <ul tabindex="-1">
      for index, client in client_book.all key index { <ClientRow index={index} client={client}/> }
    </ul>
    <footer>
      <button on.click={add_client()}><Icon name={icons.plus}/>"Add a client"</button>
      <button class="primary" on.click={on.close()}>"Done"</button>
    </footer>
  </dialog.Dialog>
}

fn add_client() {
  client_book.add(Client { name: "", address: :usted })
  Window.focus("client-{client_book.chosen_index}")
}

view ClientRow(index: Int, client: Client) {
  <li>
    <input
      id="client-{index}"
      aria-label="Name of client {index + 1}"
      placeholder="Name"
      autocomplete="off"
      value={client.name}
      on.input={client_book.replace(index, Client { ..client, name: value })}
    />
    <select
      aria-label="Address of client {index + 1}"
      value={client.address}
      on.change={client_book.replace(index, Client { ..client, address: value })}
    >
      for address in Address.all { <option value={address.name}>{address.label}</option> }
    </select>
    if client.address == :usted {
      <select
        aria-label="Gender of client {index + 1}"
        value={client.gender}
        on.change={client_book.replace(index, Client { ..client, gender: value })}
      >
        for gender in Gender.all { <option value={gender.name}>{gender.label}</option> }
      </select>
    }
    <button
      class="ghost icon"
      aria-label="Remove {client.title()}"
      disabled={client_book.all.size == 1}
      // The next row moves up under the pointer, and a double click mustn't remove that too.
      on.click={if event.click_count <= 1 { client_book.remove(index) }}
    >
      <Icon name={icons.trash_2}/>
    </button>
  </li>
}
