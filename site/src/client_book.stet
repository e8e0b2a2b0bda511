// The saved list of clients.
import storage
import ./clients { Client, Clients }

live saved = storage.slot("clients", Clients())

pub live all = @saved.value.all
pub live chosen_index = @saved.value.chosen_index
pub live chosen = @saved.value.chosen()

pub fn choose(index: Int) { @saved.change(it => it.choose(index)) }
pub fn add(client: Client) { @saved.change(it => it.add(client)) }
pub fn replace(index: Int, client: Client) { @saved.change(it => it.replace(index, client)) }
pub fn remove(index: Int) { @saved.change(it => it.remove(index)) }
