import server/scenarios { anonymous, kill, start }
import ./scene { signed_in, named, with_server }

test "a company is registered once, and survives a crash" with scenarios {
  with_server(() => {
    admin = signed_in("admin")
    expect anonymous().post("/companies", named("光物産")).status() == 401
    expect admin.post("/companies", named("光物産")).status() == 201

    kill()
    start([])
    expect admin.post("/companies", named("光物産")).status() == 409
  })
}

test "a name is short, printable and trimmed" with scenarios {
  with_server(() => {
    admin = signed_in("admin")
    expect admin.post("/companies", named("光".repeat(100))).status() == 201
    for name in ["", " a", "a\u{3000}", "a\nb", "光".repeat(101)] {
      expect admin.post("/companies", named(name)).status() == 400
    }
  })
}
