// Stalls of the whole program, and a terminal that can't show the lamp. screens/holding_up.tests
// draws many more stalls, in the view alone.
import server/scenarios { read_file, wait }
import ./tent { Tent, ann_practicing, anns_file, anns_logbook, at_camp }

with scenarios

// On the simulated machine, a change is delivered this long after the program wakes for it.
const time_to_deliver = 2ms

// Waits for the lamp's next change, and returns within a millisecond of its delivery.
fn Tent.wait_for_change(edit self) {
  was_lit = @sees("████")
  while @sees("████") == was_lit { wait(1ms) }
}

// Stops the program for 300 ms, beginning just before a change that would be delivered after `due`.
// Some of these stalls begin before it has woken for that change, and some after.
fn Tent.stall_before_change(edit self, due: Duration) {
  wait(due - Duration.from_ms(each(1..4)))
  was_lit = @sees("████")
  scenarios.main_host().pause(300ms)
  wait(290ms)
  expect @sees("████") == was_lit
  wait(100ms)
}

test "a message or a drill doesn't count if the program stalls as its first flash starts" {
  key = each("\r", "\t")
  at_camp(() => {
    var ann = ann_practicing()
    ann.process.type_text(key)
    while not ann.sees("type each letter") { wait(1ms) }
    ann.stall_before_change(1s)
    expect ann.sees("The lamp was held up")

    _ = ann.quit()
    expect read_file(anns_file) == anns_logbook()
  })
}

test "a new letter isn't taken as seen if the program stalls as its last flash ends" {
  quits = each(false, true)
  at_camp(() => {
    var bo = Tent.new("--scout bo --letters 4")
    bo.press("\r")
    for _ in 0..3 { bo.wait_for_change() }
    bo.stall_before_change(250ms)

    if quits { bo = Tent.new(bo.quit().trim_prefix("flashlight ")) }
    bo.watch_new_letter(:n)
  })
}

test "a blink's last change may be delivered 124 ms late, but not 125" {
  (late, is_seen) = each((124ms, true), (125ms, false))
  at_camp(() => {
    var bo = Tent.new("--scout bo --letters 4")
    bo.press("\r")
    for _ in 0..3 { bo.wait_for_change() }
    due = Clock.monotonic() - time_to_deliver + 250ms

    wait(100ms)  // A stall that began just after the last change could be charged to that one.
    scenarios.main_host().pause(due + late - time_to_deliver - Clock.monotonic())
    bo.wait_for_change()
    expect Clock.monotonic() - due == late

    wait(1s)
    expect bo.sees("send me a message") == is_seen
  })
}

test "a slow save doesn't lengthen the last flash of a new letter" {
  at_camp(() => {
    var bo = Tent.new("--scout bo --letters 4")
    scenarios.set_disk_fault(:slow(1s))
    bo.process.type_text("\r")
    wait(2200ms)
    expect bo.sees("████")
    wait(100ms)
    expect not bo.sees("████")

    // Nor does it lose the next key, or hold up the message that it asks for.
    bo.press("\r")
    expect scenarios.becomes_true(2m, () => bo.sees("check my copy"))
  })
}

test "a message doesn't count if the terminal is too small to show the lamp" {
  at_camp(() => {
    var ann = ann_practicing()
    ann.press("\r")
    ann.process.resize(80, 1)
    wait(3s)
    ann.process.resize(80, 24)
    wait(100ms)
    expect ann.sees("The lamp was held up, so that message doesn't count.")
    expect read_file(anns_file) == anns_logbook()
  })
}
