import server/scenarios { anonymous, kill, start }
import ./scene { named, set_up, signed_in, with_server }

test "a company is registered once, and survives a crash" with scenarios {
  with_server(() => {
    admin = signed_in("admin")
    expect anonymous().post("/companies", named("光物産")).status() == 401
    expect admin.post("/companies", named("光物産")).status() == 201

    kill()
    start([])
    expect admin.post("/companies", named("光物産")).status() == 409
  })
}

test "a name is short, printable and trimmed" with scenarios {
  with_server(() => {
    admin = signed_in("admin")
    expect admin.post("/companies", named("光".repeat(100))).status() == 201
    for name in ["", " a", "a\u{3000}", "a\nb", "光".repeat(101)] {
      expect admin.post("/companies", named(name)).status() == 400
    }
  })
}

test "staff register deals but not companies, and the buyer sees neither" with scenarios {
  with_server(() => {
    cast = set_up()
    expect cast.hikari.post("/deals", named("copper")).status() == 201
    expect cast.hikari.post("/companies", named("fuji")).status() == 403
    expect cast.buyer.post("/deals", named("tin")).status() == 403
    expect cast.buyer.get(each("/deals", "/companies")).status() == 403

    first = cast.sakura.get("/deals?limit=2")
    expect first.json_at("items") == `[{"name":"copper"},{"name":"lng"}]`
    expect cast.sakura.get("/deals?from={first.text_at("next")}").body
      == `{"items":[{"name":"steel"}],"next":null}`
    expect cast.sakura.get("/companies").int_at("items.size") == 2
  })
}

test "a deal isn't registered again with its voicing mark typed apart" with scenarios {
  with_server(() => {
    admin = signed_in("admin")
    expect admin.post("/deals", named("ガス")).status() == 201
    expect admin.post("/deals", named("カ\u{3099}ス")).status() == 409
  })
}

// Each row has spellings of one name, which differ in width, case, marks or what can't be seen.
const spellings: List<List<Text>> = [
  ["ガス", "カ\u{3099}ス", "ｶﾞｽ"],
  ["カス", "ｶｽ"],
  ["がす"],
  ["lng 2", "LNG 2", "ＬＮＧ\u{3000}２", "lng\u{a0}2", "lng 2\u{200b}", "\u{feff}lng 2"],
  ["lng 3"],
  ["葛城", "葛\u{e0100}城"],
]

test "whichever spelling comes first, a register takes each name once" with scenarios {
  first = each(0..6)
  with_server(() => {
    admin = signed_in("admin")
    for register in ["/companies", "/deals"] {
      for row in spellings {
        expect admin.post(register, named(row[first % row.size])).status() == 201
        for name in row { expect admin.post(register, named(name)).status() == 409 }
      }
    }
  })
}

test "a name isn't registered again with its mark as a character of its own" with scenarios {
  attempts: List<(Text, Int)> = [
    ("ｶﾞｽ", 201),
    ("カ\u{309b}ス", 409),
    ("カス", 201),
    ("ハ\u{309c}ン", 201),
    ("ﾊﾟﾝ", 409),
    ("パン", 409),
    ("バン", 201),
    ("がす", 201),
    ("か\u{309b}す", 409),
  ]

  with_server(() => {
    admin = signed_in("admin")
    for register in ["/deals", "/companies"] {
      for (name, status) in attempts {
        reply = admin.post(register, named(name))
        expect reply.status() == status
        expect status == 201 or reply.text_at("error") == "taken"
      }
    }
  })
}

test "two spellings that a store already has stay separate, and a third is refused" {
  var state = State {}
  pair: List<Name> = ["ｶﾞｽ", "カ\u{309b}ス"]
  for name in pair { state.deals.insert(name, Moment.epoch()) }
  for name in pair { check_deal(state, name) }
  expect add(edit state.deals, Named { name: "ガス" }, Moment.epoch()) fails error.Error {
    status: 409,
    ..,
  }

  expect state.deals.size() == 2
}
