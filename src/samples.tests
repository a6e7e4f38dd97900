// Small stores for tests. Hikari is being sold with the deal "lng", while Sakura and "steel" stay.
import server/attachments
import ./classes { Sale }
import ./state { Document, State }
import ./tags { FileId, Name, Tags }

pub fn hikari_sale() -> Sale { Sale { company: "hikari", deals: Set.of<Name>(["lng"]) } }

pub fn tagged(
  owners: List<Name>,
  deals: List<Name> = [],
  requires: List<FileId> = [],
  confidential: Bool = false,
) -> Tags {
  Tags { owners, deals, requires, confidential }
}

// A file to generate. The choices are few, so that files often overlap.
pub type SampleOwners = hikari | hikari_again | sakura | both
pub type SampleDeals = no_deal | no_deal_again | lng | steel | both

pub data Sample {
  owners: SampleOwners,
  deals: SampleDeals,
  requires: (u8?, u8?),
  confidential: Bool,
}

// `ids` are the files that it may require.
pub fn sample_tags(sample: Sample, ids: [FileId]) -> Tags {
  owners: List<Name> = match sample.owners {
    :hikari | :hikari_again => ["hikari"]
    :sakura => ["sakura"]
    :both => ["sakura", "hikari"]
  }

  deals: List<Name> = match sample.deals {
    :no_deal | :no_deal_again => []
    :lng => ["lng"]
    :steel => ["steel"]
    :both => ["steel", "lng"]
  }

  requires = [sample.requires.0, sample.requires.1].filter_map(n => ids[Int(try n) % ids.size])
  tagged(owners, deals, requires, sample.confidential)
}

// The files' ids are their positions.
pub fn sample_files(samples: [Sample]) -> Map<FileId, Tags> {
  ids = List.filled_by(samples.size, at => "{at}")
  Map.of_pairs(List.filled_by(samples.size, at => (ids[at], sample_tags(samples[at], ids))))
}

pub fn state_with(files: Map<FileId, Tags>) -> State {
  var state = State { sale: hikari_sale() }
  for id, tags in files {
    file = Document {
      name: "doc.txt",
      tags,
      content: attachments.fake_file(id),
      version: 1,
      changed_by: "ann",
      changed_at: Moment.epoch(),
    }

    state.files.insert(id, file)
  }

  state
}
