import ./helpers { suite_with }
import ./plan_file

fn all_calls(lines: Str) -> List<Text> {
  plan = plan_file.parse(suite_with(lines))
  List
    .filled_by(100, time => calls(plan, time).map(call => "{clock(time)} {call}"))
    .flat_map(said => said)
}

test "she's warned once, 45 seconds ahead" {
  expect all_calls("block 2 at 1:00\ntime 1:10") == [
    "0:15 Radio: East stairs will be blocked at 1:00.",
    "1:00 Radio: East stairs now blocked.",
    "1:10 Radio: time is up. Leave now, whatever is unchecked.",
  ]
}

test "an early block is announced at the alarm" {
  expect all_calls("block 1 at 0:00\nblock 2 at 0:10") == [
    "0:00 Radio: West stairs now blocked.",
    "0:00 Radio: East stairs will be blocked at 0:10.",
    "0:10 Radio: East stairs now blocked.",
  ]
}
