// Runs of whole days. Nothing in this program knows about times of day.
import json { Json }
import time { Date }

// The days from `from` to `to`, with both included.
pub data Span { from: Date, to: Date }
  where from.day_number() <= to.day_number(), "must not end before it begins"

pub Span is Json

pub fn Span.has(self, day: Int) -> Bool { @from.day_number() <= day <= @to.day_number() }
