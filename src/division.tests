import ./samples { Sample, sample_files, state_with }

test "a file has the same reason alone as in the whole store" (
  samples: List<Sample>,
  owed: List<u8>,
) {
  var state = state_with(sample_files(samples.first_items(20)))
  for n in owed.first_items(2) { state.owed_with.put("{n % 20}", "removed") }
  for id, reason in all_reasons(state) { expect reason_of(state, id) == reason }
}
