test "a frame that was already being written gives no receipt, and the next one gives just one" {
  var tracker = Tracker.new()
  if each(false, true) { tracker.track_next_frame() }
  tracker.begin_write()
  tracker.track_next_frame()
  tracker.end_write()
  expect not tracker.take_receipt()

  tracker.begin_write()
  expect not tracker.take_receipt()

  tracker.end_write()
  expect tracker.take_receipt()
  expect not tracker.take_receipt()
}
