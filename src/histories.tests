// Plays generated handovers against the model in world.tests. A drawn history seldom reaches a
// removal, a settlement or a hold, so most of these tests start from one.
import ./samples { Company, Sample, SampleDeals, sample_files, tagged }
import ./tags { FileId, Name, Tags }
import ./world { Step, World, play_to_the_end, sakuras_file }

test "no history loses or leaks a file, and every handover can be finished" (
  samples: List<Sample>,
  steps: List<Step>,
) {
  set_time_limit(5m)
  play_to_the_end(sample_files(samples.first_items(6)), steps)
}

// These histories start by removing a document whose attachments stay.
test "whatever follows a removal, the buyer keeps just what the document left with" (
  steps: List<Step>,
) {
  set_time_limit(5m)
  chain = Map.of_pairs<FileId, Tags>([
    ("0", tagged(["hikari"], requires: ["1"])),
    ("1", tagged(["sakura"], requires: ["2"])),
    ("2", tagged(["fuji"])),
  ])

  opening: List<Step> = [:issue, :fetch_all, :remove]
  renewal = Sample {
    owners: :only_hikari,
    deals: :no_deal,
    requires: (0, none),
    confidential: false,
  }

  sequels: List<List<Step>> = [
    [],
    [:rewrite(0), :upload(renewal), :issue, :fetch_all],
    [:rewrite(1), :upload(renewal), :issue, :fetch_all, :remove],
  ]

  for sequel in sequels { play_to_the_end(chain, opening + sequel + steps) }
}

// These histories start with consents to a joint secret, and end by trying to settle it.
test "whatever follows a consent, it settles its dispute just if it still stands" (
  steps: List<Step>,
  refuser: Company?,
) {
  set_time_limit(5m)
  files = Map.of_pairs<FileId, Tags>([
    ("0", tagged(["hikari"], requires: ["1"])),
    ("1", tagged(["hikari", "sakura"], confidential: true)),
    ("2", tagged(["hikari"])),
  ])

  opening: List<Step> = [:consent(0, 0, refuser)]
  ending: List<Step> = [:settle(0)]
  play_to_the_end(files, opening + steps + ending)
}

// These histories start with up to eight ready files in deals, which require each other.
test "a closed deal loses just the files that can go without any other's" (
  samples: List<(u8, u8?, u8?)>,
  steps: List<Step>,
) {
  set_time_limit(5m)
  deals: List<SampleDeals> = [
    :listed(:lng, none, none),
    :listed(:solar, none, none),
    :listed(:lng, :solar, none),
    :listed(:lng, :lng, none),
    :no_deal,
  ]

  files = sample_files(samples.first_items(8).map(((choice, first, second)) => Sample {
    owners: :only_hikari,
    deals: deals[Int(choice) % deals.size],
    requires: (first, second),
    confidential: false,
  }))

  closings: List<List<Name>> = [["lng"], ["solar"], ["lng", "solar"]]
  for closed in closings {
    var world = World(files)
    while world.issue() {}
    world.fetch_all()
    while world.remove_deals(closed) {}
    for step in steps { world.play(step) }
    world.finish()
  }
}

// These histories start with offers that get held, and end the hold without editing those files.
test "whatever follows a hold, a buyer who does as it's told gets every file" (steps: List<Step>) {
  set_time_limit(5m)
  files = Map.of_pairs<FileId, Tags>([
    ("0", tagged(["sakura"])),
    ("1", tagged(["hikari"], requires: ["0"])),
    ("2", tagged(["hikari", "sakura"], requires: ["1"])),
    ("3", tagged(["sakura"], ["lng"])),
  ])

  offers: List<Step> = [:issue, :issue]
  holds: List<Step> = [:retag(0, sakuras_file(confidential: true)), :set_deals([])]
  endings: List<Step> = [:retag(0, sakuras_file(confidential: false)), :set_deals([:lng])]
  for at, hold in holds {
    opening: List<Step> = [hold, :fetch_all]
    play_to_the_end(files, offers + opening + steps + endings[at..=at])
  }
}
