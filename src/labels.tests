import ./samples { fair }
import ./site_file

test "each device has a label, and so has each end of a cable" {
  rows = write(Plan(site_file.parse(fair))).lines().map(row => "{row}")
  expect rows.size == 1 + 6 + 2 * 4
  expect rows[0] == "tent,switch,port,label,networks"
  expect rows.has("bar,bar,Gi0/4,C4 to gate Gi0/4,\"admin 99, pay 20, sound 30\"")
  expect rows[rows.size - 3..] == [
    "gate,gate,Gi0/1,speaker,sound 30",
    "gate,gate,Gi0/2,tickets,pay 20",
    "gate,gate,Gi0/4,C4 to bar Gi0/4,\"admin 99, pay 20, sound 30\"",
  ]
}
