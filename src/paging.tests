import server/scenarios { Reply }
import ./scene { sell_hikari, set_up, upload_as, with_server }

fn ids_on(page: Reply) -> List<Text> {
  List.filled_by(page.int_at("items.size"), at => page.text_at("items.{at}.id"))
}

test "a list of files has 100 to a page by default, and a limit is 1 to 1,000" with scenarios {
  with_server(() => {
    cast = set_up()
    ids = List.filled_by(101, _ => upload_as(cast.hikari, "owners=hikari")).sorted()
    sell_hikari(cast.admin)
    for path in ["/files", "/classification", "/removals/pending"] {
      first = cast.admin.get(path)
      expect ids_on(first) == ids[..100]
      last = cast.admin.get("{path}?from={first.text_at("next")}")
      expect ids_on(last) == [ids[100]] and last.json_at("next") == "null"
      for limit in [0, 1_001] {
        expect cast.admin.get("{path}?limit={limit}").status() == 400
      }
    }

    expect cast.admin.get("/classification?class=gone").status() == 400
  })
}
