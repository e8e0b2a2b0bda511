// The people that messages go to, and how each expects to be addressed.
import json { Json }
import ./grammar/address { Address }
import ./grammar/gender { Gender }

pub data Client { name: Text, address: Address, gender: Gender = :not_said }
pub Client is Json

pub fn Client.title(self) -> Str {
  if @name.is_blank() { "Unnamed client" } else { @name.trim() }
}

// A gender is kept while its client is in vos or tú, but counts only for usted.
pub fn Client.gender_in_use(self) -> Gender {
  if @address == :usted { @gender } else { :not_said }
}

// One client is always chosen, so there's always something to convert to.
pub type Clients { pub readonly all: List<Client>, pub readonly chosen_index: Int }
  claim 0 <= @chosen_index < @all.size

pub Clients is Json

pub fn Clients.new() -> Clients {
  Clients {
    all: [
      Client { name: "La cooperativa", address: :vos },
      Client { name: "Tienda Nopal", address: :tu },
      Client { name: "Banco del Litoral", address: :usted },
    ],
    chosen_index: 1,
  }
}

pub fn Clients.chosen(self) -> Client { @all[@chosen_index] }

pub fn Clients.choose(edit self, index: Int) {
  if 0 <= index < @all.size { @chosen_index = index }
}

pub fn Clients.add(edit self, client: Client) {
  claim @all == old @all + [client] and @chosen_index == (old @all).size

  @all.push(client)
  @chosen_index = @all.size - 1
}

pub fn Clients.replace(edit self, index: Int, client: Client) {
  if 0 <= index < @all.size { @all[index] = client }
}

// The last client can't be removed.
pub fn Clients.remove(edit self, index: Int) {
  // Removing someone else doesn't change who the message is for.
  claim if index != old @chosen_index { @chosen() == old @chosen() }

  if @all.size == 1 or not (0 <= index < @all.size) { return }
  _ = @all.remove(index)
  if index < @chosen_index or @chosen_index == @all.size { @chosen_index -= 1 }
}

// Choosing another client, or changing the chosen one, loses nothing that going back would need.
pub proof fn going_back_restores(clients: Clients, index: Int, changed: Client) {
  claim after_going_back(clients, index, changed) == clients
}

spec fn after_going_back(clients: Clients, index: Int, changed: Client) -> Clients {
  var after = clients
  after.replace(clients.chosen_index, changed)
  after.choose(index)
  after.choose(clients.chosen_index)
  after.replace(clients.chosen_index, clients.chosen())
  after
}
