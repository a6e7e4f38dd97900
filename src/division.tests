import tasks
import ./samples { Sample, new_document, sample_files, sample_ids, state_with, tagged }
import ./tags { Name }

test "a file has the same reason alone as in the whole store" (
  samples: List<Sample>,
  settled: List<u8>,
) {
  files = sample_files(samples.first_items(20))
  state = state_with(files, sample_ids(files, settled))
  for id, reason in all_reasons(state) { expect reason_of(state, id) == reason }
}

// It's half so that there's room for what a route does with the classes. slow/full_store.py tries
// each route at full size.
test "the largest files are classified in half their share of a request's memory" {
  count = 1_000
  names = List.filled_by<Name>(20, at => "{at.zero_pad(2)}{"𠮷".repeat(98)}")
  ids = List.filled_by(count, at => at.zero_pad(32))
  var state = State { sale: Sale { company: names[0], deals: Set.of(names[..10]) } }
  for at, id in ids {
    requires = List.filled_by(5, step => ids[(at + step + 1) % count])
    state.files.insert(id, new_document(id, tagged(names, names, requires)))
  }

  share = (whole_store.memory else panic("it's set")) * count / max_files
  limits = tasks.Limits { memory: share / 2 }
  expect tasks.isolated(limits: limits, () => all_reasons(state).size) == count
  expect tasks.isolated(limits: limits, () => reason_of(state, ids[0])) == :jointly_owned(names[1])
}
