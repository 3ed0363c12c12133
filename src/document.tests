import ./helpers { three_batches }
import ./report { build }

test "batches and shared cleanup are listed apart" {
  parsed = json.parse(render(build(three_batches(), 5s, true), ["a problem"]))
  expect parsed.at("problems").json() == `["a problem"]`
  expect parsed.at("batches").item(2).json()
    == `{"number":3,"name":"delete","useful_bytes":100,`
      + `"written":{"write_calls":0,"to_storage":0,"canceled":0},`
      + `"factor":{"gross":0,"net":0},"shares_cleanup":true,"roles":[]}`

  shared = parsed.at("shared").item(0)
  expect shared.at("first_batch").int() == 2 and shared.at("last_batch").int() == 3
  expect shared.at("factor").json() == `{"gross":4,"net":3}`
  expect parsed.at("outside").at("to_storage").int() == 50
}

test "a factor that's unavailable is null, and so is the remainder's role" {
  text = render(build(three_batches(), 5s, false), [])
  expect text.count(`"factor":null`) == text.count(`"factor"`) and text.count(`"factor"`) == 12
  expect text.contains(`{"work":"unknown","role":null,`)
}
