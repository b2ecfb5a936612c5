import ./change_wording { report_section }
import ./replanning { replan }
import ./samples { recorded, stall }
import ./site_file

// The first of the changes, or the doubt.
fn outcome(before: Str, after: Str) -> Text {
  (site, earlier) = (site_file.parse(stall(after)), recorded(stall(before)))
  (plan, changes) = replan(site, earlier) catch e { return e.message.cut(':').0 }
  report_section(plan, changes).trim_prefix("Changes:").trim().cut('\n').0
}

const doubt = "device b may or may not be the earlier plan's a"

test "names that are swapped back are refused if the ports, networks or power differ" {
  other = each("kind=phone", "kind=strong", "kind=tagged", "kind=reader switch=far")
  expect outcome("a kind=reader was=b, b {other} was=a", "b kind=reader was=a, a {other} was=b")
    == doubt
}

test "two alike devices that are swapped back show no change" {
  expect outcome(
    "a kind=reader was=b, b kind=reader was=a",
    "b kind=reader was=a, a kind=reader was=b",
  ) == "No changes."
}

test "a was= stays done if taking it again would disturb its device too" {
  before = "b kind=reader was=a, a kind=phone"
  expect outcome(before, "b kind=strong was=a, a kind=phone") == "update near"
  expect outcome(before, "b kind=phone was=a port=Gi0/5, a kind=phone").starts_with("move b")
}

test "a pin for something else disturbs a device, in its own port or its old name's" {
  before = "b kind=reader was=a, a kind=reader"
  expect outcome(before, "{before}, c kind=phone port=Gi0/1") == doubt
  expect outcome(before, "{before}\ncable d from=near to=far from-port=Gi0/1") == doubt
  expect outcome(before, "{before}, c kind=phone port=Gi0/1, d kind=phone port=Gi0/2")
    .starts_with("move b")
}

test "a device that would be new is only in doubt if that leaves another to be unplugged" {
  before = "b kind=reader was=a, a kind=reader was=c, c kind=reader"
  passed_along = "d kind=reader was=b, b kind=reader was=a, a kind=reader was=c"
  expect outcome(before, passed_along) == doubt
  expect outcome(before, "{passed_along}, c kind=reader") == "plug b into near Gi0/4"
}

test "two was= that are done can't both take a device that's been given up" {
  before = "a kind=reader count=1 was=x, b kind=reader count=1 was=x, x kind=reader count=2"
  grown = before.replace("count=1", "count=2")
  expect outcome(before, grown) == "plug a-2 into near Gi0/5"
  expect outcome(before, grown.replace("x kind=reader count=2", "x kind=reader count=1"))
    == "devices a-2 and b-2 can't both be the earlier plan's x-2"
}

test "of a doubt and two rivals, the one that's earlier in the site file is reported" {
  rivals = "p kind=reader count=1 was=x, q kind=reader count=1 was=x, X kind=reader count=2"
  grown = "p kind=reader count=2 was=x, q kind=reader count=2 was=x, X kind=reader count=1"
  before = "{rivals}, a kind=reader was=b, b kind=phone was=a"
  swapped_back = "b kind=reader was=a, a kind=phone was=b"
  expect outcome(before, "{swapped_back}, {grown}") == doubt
  expect outcome(before, "{grown}, {swapped_back}")
    == "devices p-2 and q-2 can't both be the earlier plan's X-2"
}
