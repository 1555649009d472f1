// The firm goes by the date in Cape Town, which is two hours ahead of UTC all year.
import time

pub fn date(at: Moment) -> time.Date { time.date(at + 2h) }

expect time.parse("2027-03-01T21:59:59Z").map(at => "{date(at)}") == "2027-03-01"
expect time.parse("2027-03-01T22:00:00Z").map(at => "{date(at)}") == "2027-03-02"
