// Small stores for tests. Hikari is being sold with the deals "lng" and "solar", while Sakura, Fuji
// and the deals "steel" and "rice" stay.
import server/attachments
import ./classes { Sale }
import ./state { Document, FileVersion, State }
import ./tags { FileId, Name, Tags }

pub fn hikari_sale() -> Sale { sale_of(:hikari, [:lng, :solar]) }

pub fn tagged(
  owners: List<Name>,
  deals: List<Name> = [],
  requires: List<FileId> = [],
  confidential: Bool = false,
) -> Tags {
  Tags { owners, deals, requires, confidential }
}

pub fn at_version(id: Str, version: Int = 1) -> FileVersion { FileVersion { id, version } }

pub type Company = sakura | fuji | hikari
pub type Deal = lng | steel | solar | rice

// Only a file that's Hikari's alone can move, so that has a case of its own. The lists come in any
// order, and may repeat a name.
pub type SampleOwners = only_hikari | listed(Company, Company?, Company?)
pub type SampleDeals = no_deal | listed(Deal, Deal?, Deal?)

// A file to generate. The choices are few, so that files often overlap.
pub data Sample {
  owners: SampleOwners,
  deals: SampleDeals,
  requires: (u8?, u8?),
  confidential: Bool,
}

// `ids` are the files that it may require.
pub fn sample_tags(sample: Sample, ids: [FileId]) -> Tags {
  companies: List<Company> = match sample.owners {
    :only_hikari => [:hikari]
    :listed(first, second, third) => [some(first), second, third].filter_map(company => company)
  }

  deals: List<Deal> = match sample.deals {
    :no_deal => []
    :listed(first, second, third) => [some(first), second, third].filter_map(deal => deal)
  }

  requires =
    [sample.requires.0, sample.requires.1].filter_map(n => ids.get(Int(try n) % max(ids.size, 1)))
  tagged(
    companies.map(company => name_of(company.name)),
    deals.map(deal => name_of(deal.name)),
    requires,
    sample.confidential,
  )
}

fn name_of(text: Str) -> Name { text }

pub fn sale_of(company: Company, deals: [Deal]) -> Sale {
  Sale { company: company.name, deals: Set.of(deals.map(deal => name_of(deal.name))) }
}

// The files' ids are their positions.
pub fn sample_files(samples: [Sample]) -> Map<FileId, Tags> {
  ids = List.filled_by(samples.size, at => "{at}")
  Map.of_pairs(List.filled_by(samples.size, at => (ids[at], sample_tags(samples[at], ids))))
}

pub fn new_document(id: FileId, tags: Tags) -> Document {
  Document {
    name: "doc.txt",
    tags,
    content: attachments.fake_file(id),
    version: 1,
    changed_by: "ann",
    changed_at: Moment.epoch(),
  }
}

// Picks the files that have been settled.
pub fn sample_ids(files: Map<FileId, Tags>, choices: [u8]) -> Set<FileId> {
  ids = files.keys()
  Set.of(choices.filter_map(choice => ids.get(Int(choice) % max(ids.size, 1))))
}

pub fn state_with(files: Map<FileId, Tags>, settled: Set<FileId> = Set()) -> State {
  var state = State { sale: hikari_sale() }
  for id, tags in files { state.files.insert(id, new_document(id, tags)) }
  for id in settled { state.settled_in.insert(id, 1) }
  state
}
