// Accounts for a trip's time.

pub type Activity = moving | waiting | unknown

// From `start` up to, but not including, `end`.
pub data Span { start: Moment, end: Moment, activity: Activity }

pub spec fn Span.covers(self, moment: Moment) -> Bool { @start <= moment < @end }

// A timeline can only grow at its end, so it has no gaps and no overlaps.
pub type Timeline {
  pub readonly start: Moment,
  pub readonly end: Moment,
  pub readonly spans: List<Span> = [],
  pub readonly moving: Duration = 0s,
  pub readonly waiting: Duration = 0s,
  pub readonly unknown: Duration = 0s,
}
  claim @start <= @end

  // Every moment of the trip is in exactly one span, and no other moment is in any.
  claim every moment: Moment {
    @spans.count(span => span.covers(moment)) == if @start <= moment < @end { 1 } else { 0 }
  }

  // Each total is that of its own spans, and together they make up the trip.
  claim @moving.micros() == time_spent(@spans, :moving)
  claim @waiting.micros() == time_spent(@spans, :waiting)
  claim @unknown.micros() == time_spent(@spans, :unknown)
  claim @moving >= 0s and @waiting >= 0s and @unknown >= 0s
  claim @moving.micros() + @waiting.micros() + @unknown.micros() == @end.micros() - @start.micros()

spec fn time_spent(spans: [Span], activity: Activity) -> Int {
  spans.sum(span => if span.activity == activity {
    span.end.micros() - span.start.micros()
  } else {
    0
  })
}

pub fn Timeline.new(start: Moment) -> Timeline {
  claim result.start == start and result.end == start and result.spans.is_empty()

  Timeline { start, end: start }
}

// Counts the time from the timeline's end until `end` as this activity.
pub fn Timeline.extend(edit self, end: Moment, activity: Activity) {
  require @end <= end
  claim @start == old @start and @end == end
  claim @spans == old @spans + [Span { start: old @end, end, activity }]

  match activity {
    :moving => @moving += end - @end
    :waiting => @waiting += end - @end
    :unknown => @unknown += end - @end
  }

  @spans.push(Span { start: @end, end, activity })
  @end = end
}
