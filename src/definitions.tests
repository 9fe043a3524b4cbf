import server/scenarios { Reply, anonymous, power_loss, start }
import ./clients { add_funnel, analyst, client, post_events, post_link, with_server }

with scenarios

const visits = `{"name":"Visits","steps":[{"event":"visit","filters":[{"op":"one_of","property":"n","values":[1.50,"a",true]}]}],"time_limit_seconds":60,"disqualifiers":[{"event":"bot"}]}`

test "a funnel is saved as it was defined, and can be replaced and removed" {
  with_server(() => {
    path = add_funnel(visits)
    power_loss()
    start([])
    expect analyst().get(path).body == visits.replace(`"bot"`, `"bot","filters":[]`)
    expect analyst().put(path, visits.replace("Visits", "Arrivals")).status() == 204
    expect analyst().get("/funnels").text_at("funnels.0.name") == "Arrivals"
    expect analyst().delete(path).status() == 204
    for method in ["GET", "DELETE"] { expect analyst().call(method, path, "").status() == 404 }

    expect analyst().put(path, visits).status() == 404
  })
}

test "a malformed funnel is refused" {
  with_server(() => {
    step = `{"event":"a"}`
    for bad in [
      `{"name":"None","steps":[],"time_limit_seconds":60}`,
      visits.replace(`"steps":[`, `"steps":[` + "{step},".repeat(20)),
      visits.replace(":60", ":0"),
      visits.replace("one_of", "like"),
      visits.replace("one_of", "at_least").replace(`"values":[1.50,"a",true]`, `"value":"1"`),
      visits.replace("filters", "filter"),
      visits.replace(`"values"`, `"value":1,"values"`),
      visits.replace("disqualifiers", "disqualifier"),
    ] {
      expect analyst().post("/funnels", bad).status() == 400
    }
  })
}

test "funnels are listed in pages" {
  with_server(() => {
    for _ in 0..101 { _ = add_funnel(visits) }

    first = analyst().get("/funnels")
    second = analyst().get("/funnels?cursor={first.text_at("next")}")
    expect first.int_at("funnels.size") == 100 and second.int_at("funnels.size") == 1
    expect second.json_at("next") == "null"
  })
}

fn page(cursor: Str) -> Reply { analyst().get("/funnels?cursor={cursor.percent_encode()}") }

fn ids(reply: Reply) -> List<Text> {
  List.filled_by(reply.int_at("funnels.size"), at => reply.text_at("funnels.{at}.id"))
}

fn refuses_cursor(reply: Reply) -> Bool {
  reply.status() == 400 and reply.text_at("field") == "cursor"
}

test "following `next` gives each funnel once, even after a deletion and a restart" {
  with_server(() => {
    paths = List.filled_by(250, _ => add_funnel(visits))
    first = analyst().get("/funnels")
    second = page(first.text_at("next"))
    third = page(second.text_at("next"))
    pages = [ids(first), ids(second), ids(third)]
    expect pages.map(each => each.size) == [100, 100, 50] and third.json_at("next") == "null"
    expect pages.flat_map(each => each.map(id => "/funnels/{id}")) == paths
    expect page("").body == first.body

    expect analyst().delete(paths[99]).status() == 204
    start([])
    expect page(first.text_at("next")).body == second.body
  })
}

test "a bad cursor is refused, after the caller's token and role and an unknown name" {
  with_server(() => {
    for _ in 0..101 { _ = add_funnel(visits) }

    next = page("").text_at("next")
    for bad in ["garbage", "null", next.first_bytes(next.size - 1)] {
      expect refuses_cursor(page(bad))
    }

    misspelt = analyst().get("/funnels?cursor=garbage&page=2")
    expect misspelt.status() == 400
    expect misspelt.text_at("error") == "unknown_name" and misspelt.text_at("field") == "page"
    expect refuses_cursor(client("vic").get("/funnels?cursor=garbage"))
    expect client("web").get("/funnels?cursor=garbage").status() == 403
    expect anonymous().get("/funnels?cursor=garbage").status() == 401
  })
}

// Each way to cut a text short, or to drop, change or add one character.
fn slips_in(text: Str) -> List<Text> {
  var slips = List<Text>()
  for at in 0..=text.size {
    (before, rest) = (text[..at], text[at..])
    after = rest[min(1, rest.size)..]
    slips.extend([copy before, before + after, "{before}A{after}", "{before}={rest}"])
  }

  slips.filter(slip => slip != text and slip != "")
}

// A page can't show that a cursor is bad, since a real one gives the first page once all the
// funnels before it have gone.
test "whichever funnels are left, a real `next` goes on from its place, and no slip in it works" {
  deleted = each(0, 100, 102)
  with_server(() => {
    paths = List.filled_by(102, _ => add_funnel(visits))
    next = page("").text_at("next")
    for path in paths[..deleted] { expect analyst().delete(path).status() == 204 }

    expect ids(page(next)).map(id => "/funnels/{id}") == paths[max(deleted, 100)..]
    for slip in slips_in(next) + ids(page("")) { expect refuses_cursor(page(slip)) }
  })
}

// This keeps a query within the 32 KiB that a request's head may have, even if it's escaped.
type MadeUp = Text where 1 <= it.size <= 10_000

test "no made-up cursor gets a page" (cursor: MadeUp, has_funnel: Bool) {
  with_server(() => {
    if has_funnel { _ = add_funnel(visits) }
    expect refuses_cursor(page(cursor))
  })
}
