test "each stretch of time is added to its own total" {
  start = Moment.from_seconds(100)
  var timeline = Timeline.new(start)
  timeline.extend(start + 2s, :unknown)
  timeline.extend(start + 10.5s, :moving)
  timeline.extend(start + 40s, :waiting)
  timeline.extend(start + 41s, :moving)
  expect (timeline.moving, timeline.waiting, timeline.unknown) == (9.5s, 29.5s, 2s)
}
