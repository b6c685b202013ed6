import ./samples { day }

fn today_at(moment: Str) -> Date { today(time.parse(moment) else panic("that isn't a time")) }

test "the day turns at midnight in Sydney, in summer and in winter" {
  expect today_at("2027-03-01T12:59:00Z") == day("2027-03-01")
  expect today_at("2027-03-01T13:00:00Z") == day("2027-03-02")
  expect today_at("2027-07-01T13:59:00Z") == day("2027-07-01")
  expect today_at("2027-07-01T14:00:00Z") == day("2027-07-02")
}
