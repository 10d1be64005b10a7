// A manager searches the claims for some text.
import json
import tasks
import server/scenarios { Reply, TestClient, day, kill, start, wait }
import ./office {
  add_max, asking, ids_on, Office, ok, open_claim, sending_back, sign_up, with_flood, with_office,
}

with scenarios

fn search_path(phrase: Str) -> Text { "/manage/claims?search={phrase.percent_encode()}" }

// The ids that a manager gets by following `next` until it's null.
fn finds(manager: TestClient, phrase: Str, limit: Int = 50) -> List<Text> {
  var ids = List<Text>(), from = ""
  loop {
    page = manager.get("{search_path(phrase)}&limit={limit}&from={from}")
    expect page.status() == 200 and page.int_at("items.size") <= limit
    ids += ids_on(page)
    if page.json_at("next") == "null" { return ids }
    from = page.text_at("next")
  }
}

test "a search finds its whole text anywhere in a description, and nowhere unasked" {
  with_office((Office { mia, ann, .. }) => {
    expect finds(mia, "kitchen") == []
    first = open_claim(ann, "My kitchen flooded.")
    second = open_claim(sign_up("bo"), "Kitchenette ceiling fell.")
    expect finds(mia, "KITCHEN") == [first, second]
    expect mia.get(search_path("KITCHEN")).body == mia.get("/manage/claims").body
    expect finds(mia, "hen flo") == [first] and finds(mia, " kitchen") == [first]
    for phrase in ["flooded kitchen", "k.tchen", "kitchen  flooded", "repairs", "bo", second[..]] {
      expect finds(mia, phrase) == []
    }

    expect finds(mia, "flood") == [first]  // Both are of that kind.
  })
}

test "a search finds the answer or note on file, valid or not, and no reason" {
  with_flood(flood => {
    mia = flood.manager
    ok(mia.put("/facts/receipt", `{"prompt":"Where is the receipt?","valid_for_seconds":86400}`))
    ok(flood.answer(`{"receipt":"no. 1041"}`))
    expect finds(mia, "1041") == [flood.id] and finds(mia, "receipt") == []

    ok(flood.park("a", sending_back("receipt", "Smudged.")))
    expect finds(mia, "1041") == [flood.id] and finds(mia, "smudged") == []

    ok(flood.answer(`{"receipt":"no. 1047"}`))
    expect finds(mia, "1047") == [flood.id] and finds(mia, "1041") == []

    ok(flood.cannot_answer(`{"receipt":"Lost in the move."}`))
    expect finds(mia, "the move") == [flood.id] and finds(mia, "1047") == []

    wait(day)
    expect flood.shown().json_at("answers.receipt.is_valid") == "false"
    expect finds(mia, "the move") == [flood.id]
  })
}

test "a search finds a finding until its job is next finished, even on a closed claim" {
  with_flood(jobs: ["a", "b"], flood => {
    mia = flood.manager
    ok(flood.answer(`{"receipt":"no. 1041"}`))
    ok(flood.finish("a", used: `{"receipt":1}`, finding: "Drip & Sons overcharged."))
    ok(flood.finish("b", finding: "Ask Drip & Sons."))
    expect search_path("drip & sons").ends_with("=drip%20%26%20sons")
    expect finds(mia, "drip & sons") == [flood.id]

    expect flood.answer(`{"receipt":"no. 1047"}`).text_at("jobs.a") == "ready"
    expect finds(mia, "overcharged") == [flood.id]

    ok(flood.finish("a", used: `{"receipt":2}`, finding: "Fair price."))
    expect finds(mia, "overcharged") == []

    ok(flood.close())
    expect finds(mia, "fair") == [flood.id]
    expect mia.get(search_path("fair")).text_at("items.0.progress") == "closed"
  })
}

test "a search no longer finds the finding of a job that has since been parked" {
  with_flood(flood => {
    mia = flood.manager
    ok(flood.answer(`{"receipt":"no. 1041"}`))
    ok(flood.finish("a", used: `{"receipt":1}`, finding: "Overcharged."))
    ok(flood.answer(`{"receipt":"no. 1047"}`))
    ok(flood.park("a", asking("account")))
    expect finds(mia, "overcharged") == [] and finds(mia, "which account") == []
  })
}

test "a search finds a shared answer on each claim that has it" {
  with_flood(first => {
    (mia, second) = (first.manager, first.another())
    _ = open_claim(sign_up("bo"))
    ok(first.answer(`{"account":"GB29 1234"}`))
    expect finds(mia, "gb29") == [first.id, second.id]

    third = first.another()
    expect finds(mia, "gb29") == [first.id, second.id, third.id]
  })
}

test "a search ignores the case of A to Z alone, and doesn't join two texts" {
  with_office(office => {
    (mia, flood) = (office.mia, office.open_flood(office.ann, "Café flooded"))
    ok(flood.answer(`{"receipt":"twice","account":"[50%+1]\n\u0000"}`))
    for phrase in ["café", "CAFé", "[50%+1]\n", "\u{0}"] { expect finds(mia, phrase) == [flood.id] }
    for phrase in ["CAFÉ", "cafe", "floodedtwice", "flooded twice", "\{50", "% 1", "1] "] {
      expect finds(mia, phrase) == []
    }
  })
}

test "a search comes in pages, and finds the same after a restart" {
  with_office((Office { mia, ann, .. }) => {
    ids = ["roof", "boiler", "boiler", "roof", "roof", "boiler", "roof"].map(
      description => open_claim(ann, description)
    )
    expected = [ids[1], ids[2], ids[5]]
    for limit in 1..=4 { expect finds(mia, "boiler", limit) == expected }

    kill()
    start([])
    expect finds(mia, "boiler", limit: 2) == expected
  })
}

fn is_empty_but_not_last(page: Reply) -> Bool {
  page.int_at("items.size") == 0 and page.json_at("next") != "null"
}

test "a search through many claims takes several pages, and misses nothing where they meet" {
  set_time_limit(120s)
  with_office((Office { mia, .. }) => {
    var ids = List<Text>()
    for number in 0..21 {
      customer = sign_up("customer{number}")
      for _ in 0..50 {
        ids.push(open_claim(customer, "Claim {ids.size.zero_pad(4)}."))
      }
    }

    expect is_empty_but_not_last(mia.get(search_path("1049")))
    for at in [0, 999, 1_000, 1_049] { expect finds(mia, at.zero_pad(4)) == [ids[at]] }
    expect finds(mia, "claim", limit: 100) == ids
  })
}

test "a search through long claims takes several pages, and misses nothing where they meet" {
  set_time_limit(120s)
  with_office(office => {
    Office { mia, ann, .. } = office
    var answers = json.object()
    for number in 0..100 {
      ok(mia.put("/facts/f{number}", `{"prompt":"What else?","is_shared":true}`))
      answers = answers.put("f{number}", "a".repeat(1_000))
    }

    first = office.open_flood(ann, "Claim 00.")
    ok(first.answer(answers.finish()))
    var ids: List<Text> = [first.id]
    for number in 1..50 { ids.push(open_claim(ann, "Claim {number.zero_pad(2)}.")) }

    expect is_empty_but_not_last(mia.get(search_path("49")))
    for at in [0, 39, 40, 49] { expect finds(mia, at.zero_pad(2)) == [ids[at]] }
    expect finds(mia, "claim") == ids
  })
}

test "a search that races with replies and new claims lists each lasting match once" {
  with_office(only_facts: ["receipt", "account"], office => {
    (mia, ann, bo) = (office.mia, office.ann, sign_up("bo"))
    (first, bos) = (office.open_flood(ann, "Boiler."), office.open_flood(bo, "Roof."))
    last = office.open_flood(ann, "Wet.")
    ok(last.answer(`{"receipt":"boiler no. 1"}`))
    results = simulate(only: [], () => tasks.map_index(3, i => match i {
      0 => finds(mia, "boiler", limit: 1)
      1 => [last.answer(`{"receipt":"boiler no. 2"}`).text_at("id")]
      else => [
        open_claim(bo, "Roof again."),
        bos.cannot_answer(`{"account":"None."}`).text_at("id"),
      ]
    }))

    expect results[0] == [first.id, last.id]
  })
}

test "only a manager searches, for 1 to 100 bytes that aren't blank" {
  with_office((Office { mia, sam, ann }) => {
    _ = (open_claim(ann, "My kitchen flooded."), open_claim(ann, "Wet again."))
    for query in ["=", "", "=%20%20%20", "=+", "={"x".repeat(101)}", "={"%C3%A9".repeat(51)}"] {
      refused = mia.get("/manage/claims?search{query}")
      expect refused.status() == 400 and refused.text_at("field") == "search"
    }

    expect mia.get("/manage/claims?search=caf%C3").status() == 400
    expect finds(mia, "x".repeat(100)) == [] and finds(mia, "é".repeat(50)) == []
    for query in ["?search=zzz", "?search="] {
      expect ann.get("/manage/claims{query}").status() == 403
      expect ann.get("/claims{query}").int_at("items.size") == 2
      expect sam.get("/queue/a{query}").int_at("items.size") == 2
    }

    expect ann.get(search_path("flooded")).status() == 403
  })
}

test "a manager's search leaves out the findings of her own claim, and nothing else" {
  with_office(office => {
    Office { mia, ann, .. } = office
    (hers, anns) = (office.open_flood(mia, "My boiler burst."), office.open_flood(ann, "Wet."))
    ok(hers.answer(`{"receipt":"no. 1041"}`))
    ok(hers.cannot_answer(`{"account":"I forget."}`))
    for flood in [hers, anns] { ok(flood.finish("a", finding: "It looks like fraud.")) }
    for phrase in ["boiler", "1041", "forget"] { expect finds(mia, phrase) == [hers.id] }
    expect finds(mia, "fraud") == [anns.id]
    expect finds(add_max(), "fraud") == [hers.id, anns.id]
  })
}
