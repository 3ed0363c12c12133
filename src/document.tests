import ./helpers { batch_with_child, child, outcome_of, still, stored, three_batches }
import ./ledger { Ledger }
import ./report { build }
import ./roles { Roles }

test "batches and shared cleanup are listed apart" {
  parsed =
    json.parse(render(outcome_of(build(three_batches(), 5s, true), ["a problem"]), :by_batch))
  expect parsed.at("problems").json() == `["a problem"]`
  expect parsed.at("batches").item(2).json()
    == `{"number":3,"name":"delete","useful_bytes":100,`
      + `"written":{"write_calls":0,"to_storage":0,"canceled":0},`
      + `"factor":{"gross":0,"net":0},"shares_cleanup":true,"roles":[]}`

  shared = parsed.at("shared").item(0)
  expect shared.at("first_batch").int() == 2 and shared.at("last_batch").int() == 3
  expect shared.at("factor").json() == `{"gross":4,"net":3}`
  expect parsed.at("outside").at("to_storage").int() == 50
}

test "by name, an item has a count, and the cleanup that its batches share" {
  parsed =
    json.parse(render(outcome_of(build(three_batches(last_name: "update"), 5s, true)), :by_name))
  figures = `"written":{"write_calls":700,"to_storage":800,"canceled":200},`
    + `"factor":{"gross":4,"net":3}`
  expect parsed.at("names").item(1).json()
    == `{"count":2,"name":"update","useful_bytes":200,`
      + figures
      + `,"shares_cleanup":false,"roles":[{"work":"cleanup","role":"gc",`
      + figures
      + `}]}`
  expect parsed.at("shared").json() == "[]"
}

test "if no two names are the same, only the list's name and the numbers differ" {
  report = build(three_batches(), 5s, each(true, false))
  var expected =
    render(outcome_of(report, ["one"], ["two"]), :by_batch).replace(`"batches":`, `"names":`)
  for number in 1..=3 {
    expected = expected.replace(`"number":` + "{number}", `"count":1`)
  }

  expect render(outcome_of(report, ["one"], ["two"]), :by_name) == expected
}

test "a run with no batch has one empty list, and not the other" {
  report = build(Ledger.new(Roles {}, still(stored(0))), 0s, true)
  expect render(outcome_of(report), :by_batch).contains(`"factor":null,"batches":[],"shared":[]`)
  expect render(outcome_of(report), :by_name).contains(`"factor":null,"names":[],"shared":[]`)
}

test "a factor that's unavailable is null, and so is the remainder's role" {
  text = render(outcome_of(build(three_batches(), 5s, false)), :by_batch)
  expect text.count(`"factor":null`) == text.count(`"factor"`) and text.count(`"factor"`) == 12
  expect text.contains(`{"work":"unknown","role":null,`)
}

test "the threads and the whole run have the report's figures" {
  parsed = json.parse(render(outcome_of(build(three_batches(), 5s, true)), :by_batch))
  expect parsed.at("threads").json()
    == `[{"thread":{"id":1,"name":"main"},"role":"main",`
      + `"written":{"write_calls":2050,"to_storage":2050,"canceled":0}},`
      + `{"thread":{"id":2,"name":"gc-1"},"role":"gc",`
      + `"written":{"write_calls":700,"to_storage":800,"canceled":200}}]`
  expect parsed.at("unassigned").json() == `{"write_calls":7,"to_storage":7,"canceled":0}`
  expect parsed.at("measured").json() == `{"write_calls":2707,"to_storage":2807,"canceled":200}`
  expect parsed.at("process_total").json()
    == `{"write_calls":2757,"to_storage":2857,"canceled":200}`
  expect parsed.at("useful_bytes").int() == 1200
}

test "a descendant's thread has its process and the whole of its last command line" {
  line = "db ".repeat(30) + "idle"
  text = render(
    outcome_of(build(batch_with_child(), 5s, true), command_lines: Map.of_pairs([(child, line)])),
    :by_batch,
  )
  expect json.parse(text).at("threads").json()
    == `[{"thread":{"id":8,"name":"db"},"role":"db",`
      + `"written":{"write_calls":30,"to_storage":30,"canceled":0},`
      + `"process_id":7,"command_line":"`
      + line
      + `"}]`
}
