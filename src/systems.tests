import ./helpers/fake_systems { reply_body }
import ./helpers/samples { firm, offers }

fn ask_works(status: u16, body: Str) -> Answer {
  var http = web.FakeHttp { replies: [web.reply(status, body)] }
  api = web.Client { site: web.site("https://works.example") }
  works = System { name: "works", api, cutoff: 1m }
  with Http = edit http { works.ask(YearMonth { year: 2027, month: 1 }, firm()) }
}

fn answer_with(figures: Str) -> Answer { ask_works(200, reply_body(figures)) }

test "a system speaks only for its own figures, and may leave some for later" {
  names: List<Text> = ["gas", "tea"]
  expect answer_with(`"vans": 500.10, "gas": 1, "castings": null, "tea": 3`) == Answer {
    offers: offers("vans=500.10"),
    uncounted: Uncounted { system: "works", names: Set.of(names) },
  }
}

test "a bad number is reported, and the others are taken" {
  answer = answer_with(`"vans": 1.005, "castings": 2, "jobs-pumps": -1`)
  expect answer.offers == offers("castings=2")
  expect answer.problems == [
    "vans has to be an amount in whole cents",
    "jobs-pumps has to be a number that isn't negative, with up to 6 decimal places",
  ]
}

test "another month's figures aren't taken" {
  expect ask_works(200, `{"month": "2026-12", "figures": {"vans": 1}}`)
    == failed("it sent the figures for 2026-12")
}

test "nothing is taken from an error, a broken reply or one that names a figure twice" {
  answer = match each(0..3) {
    0 => ask_works(500, `{"month": "2027-01", "figures": {"vans": 1}}`)
    1 => ask_works(200, `{"month": "2027-01", "figures": {"vans": 1`)
    else => answer_with(`"vans": 1, "vans": 2`)
  }

  expect answer.offers.is_empty() and answer.problems.size == 1
}

test "a system that has nothing yet is described plainly" {
  expect ask_works(404, "") == failed("it has no figures for 2027-01 (404)")
}
