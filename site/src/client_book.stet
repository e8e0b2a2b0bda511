// The saved list of clients.
import storage
import ./clients { Clients }

live saved = storage.slot("clients", Clients())

pub live all = @saved.value.all
pub live chosen_index = @saved.value.chosen_index
pub live chosen = @saved.value.chosen()

pub fn choose(index: Int) { @saved.change(it => it.choose(index)) }
