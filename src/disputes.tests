import server/scenarios { Reply }
import ./samples { Sample, hikari_sale, sample_files, sample_ids, state_with }
import ./scene { add_fuji, refusal, sell_hikari, set_up, upload_as, with_server }

fn listed(page: Reply) -> List<(Text, Int)> {
  List.filled_by(page.int_at("items.size"), at => {
    (page.text_at("items.{at}.id"), page.int_at("items.{at}.needed_by"))
  })
}

test "the most needed dispute comes first, and staff see only their company's" with scenarios {
  with_server(() => {
    cast = set_up()
    fuji = add_fuji(cast.admin)
    policy = upload_as(cast.sakura, "owners=sakura&confidential=true")
    terms = upload_as(cast.sakura, "owners=sakura&requires={policy}")
    _ = upload_as(cast.sakura, "owners=sakura&requires={policy}")
    contract = upload_as(cast.hikari, "owners=hikari&requires={terms}&requires={policy}")
    _ = upload_as(cast.hikari, "owners=hikari&requires={contract}")
    margins = upload_as(fuji, "owners=fuji&deals=lng&confidential=true")
    for client in [cast.admin, fuji] { expect refusal(client.get("/disputes")) == "409 no_sale" }

    sell_hikari(cast.admin)
    all = cast.admin.get("/disputes")
    expect listed(all) == [(policy, 2), (margins, 0)]
    expect all.json_at("items.0").replace(policy, "ID")
      == `{"id":"ID","name":"doc.txt","version":1,"owners":["sakura"],"needed_by":2,"consents":[]}`
    expect all.json_at("items.1.consents") == "[]"

    first = cast.admin.get("/disputes?limit=1")
    second = cast.admin.get("/disputes?limit=1&from={first.text_at("next")}")
    expect listed(first) == [(policy, 2)] and listed(second) == [(margins, 0)]
    expect second.json_at("next") == "null"
    expect cast.admin.get("/disputes?from=nonsense").body == all.body

    own = cast.sakura.get("/disputes?limit=1")
    expect listed(own) == [(policy, 2)] and own.json_at("next") == "null"
    expect listed(fuji.get("/disputes")) == [(margins, 0)]
    expect listed(cast.hikari.get("/disputes")) == []
    expect cast.buyer.get("/disputes").status() == 403
  })
}

// A slow model, from the ticket's words. It gives each dispute's id and `needed_by`, in order.
fn model_disputes(state: State) -> List<(FileId, Int)> {
  sale = hikari_sale()
  files = Map.of(state.files.all().to_list(), ((id, file)) => (id, file.tags))
  ids = files.keys()
  secrets =
    ids.filter(id => files[id].confidential and files[id].owners.any(name => name != sale.company))
  departing = ids.filter(id => {
    if secrets.has(id) and state.settled_in.has(id) { return false }
    files[id].owners.has(sale.company) or files[id].deals.any(deal => sale.deals.has(deal))
  })

  var wanted = List<FileId>()
  for _ in ids {
    wanted = ids.filter(id => {
      not secrets.has(id)
        and (departing.has(id) or wanted.any(user => files[user].requires.has(id)))
    })
  }

  secrets
    .map(id => (id, Int(wanted.count(user => files[user].requires.has(id)))))
    .filter(((id, count)) => departing.has(id) or count > 0)
    .sorted_by(((id, count)) => (-count, id))
}

fn all_pages(reader: Worker, state: State) -> List<(FileId, Int)> {
  var items = List<(FileId, Int)>(), from = ""
  loop {
    page = page_for(reader, state, paging.Wanted { from, limit: 2 })
    items.append(page.items.map(item => (item.id, item.needed_by)))
    from = page.next else return items
  }
}

test "the pages have the model's disputes, and are empty just when no file is disputed" (
  samples: List<Sample>,
  settled: List<u8>,
) {
  files = sample_files(samples.first_items(12))
  state = state_with(files, sample_ids(files, settled))
  expected = model_disputes(state)
  expect all_pages(:admin, state) == expected
  expect all_pages(:staff_of("fuji"), state)
    == expected.filter(((id, _)) => files[id].owners.has("fuji"))
  expect expected.is_empty()
    == division.all_reasons(state).all((_, reason) => reason.class() is not :disputed)
}
