// Puts the records that a module sent at earlier inspections together with those that it sends now.

import ./logbook { Record }

// `all` is `sent`, repeats and all, and then each saved record that isn't there yet, just once.
pub spec fn is_merged(all: [Record], sent: [Record], saved: [Record]) -> Bool {
  all.size >= sent.size
    and all[..sent.size] == sent
    and (every record in saved { all.has(record) })
    and every at in sent.size..all.size { saved.has(all[at]) and not all[..at].has(all[at]) }
}

pub fn merge(sent: [Record], saved: [Record]) -> List<Record> {
  claim is_merged(result, sent, saved)

  // Saved records that are all sent again change nothing.
  claim if saved.all(record => sent.has(record)) { result == sent }

  // An inspection with nothing saved is spared building the set.
  if saved.is_empty() { return sent }

  var all = copy sent, seen = Set.of(sent)
  for record in saved {
    if seen.add(record) { all.push(record) }
  }

  all
}
