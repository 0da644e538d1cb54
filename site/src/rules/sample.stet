// A made-up team's last six weeks, so that a first visit has something to show. Its dates are
// worked out from today's, so it never looks stale.
import time { Date }
import ./deal { Deal }
import ./pipeline { Pipeline }
import ./quarter { Quarter }
import ./quota { Seat }
import ./stage { Percent, Stage }

// `soon` is a share of the way from today to the end of this quarter.
type When = days_ago(Int) | soon(Percent) | from_quarter_end(days: Int)

type Event =
  | add(name: Text, owner: Text, stage: Stage, dollars: Int, closes: When)
  | move(name: Text, stage: Stage)
  | resize(name: Text, dollars: Int)
  | redate(name: Text, closes: When)
  | set_odds(Stage, Percent)
  | set_quota(owner: Text, dollars: Int)
  | review(weeks_ago: Int, note: Text)

const amara = "Amara Okafor"
const diego = "Diego Santos"
const mei = "Mei Tanaka"
const tom = "Tom Hale"

const story: List<Event> = [
  :add("Alder Health", amara, :proposal, 96_000, :soon(45)),
  :add("Brightwater Hotels", diego, :negotiation, 54_000, :days_ago(25)),
  :add("Cobalt Freight", tom, :proposal, 120_000, :from_quarter_end(-40)),
  :add("Driftwood Studios", mei, :lead, 18_500, :soon(70)),
  :add("Evergreen Schools", amara, :qualified, 72_000, :days_ago(0)),
  :add("Foxglove Pharma", diego, :qualified, 88_000, :soon(60)),
  :add("Granite Insurance", tom, :qualified, 64_000, :from_quarter_end(-24)),
  :add("Harbor Credit Union", mei, :proposal, 41_250, :days_ago(11)),
  :add("Ironwood Timber", diego, :lead, 150_000, :from_quarter_end(50)),
  :add("Juniper Foods", mei, :qualified, 33_000, :soon(30)),
  :set_quota(amara, 120_000),
  :set_quota(diego, 110_000),
  :set_quota(mei, 80_000),
  :set_quota(tom, 90_000),
  :review(5, "First review"),
  :add("Kestrel Air", amara, :lead, 210_000, :from_quarter_end(75)),
  :move("Evergreen Schools", :proposal),
  :move("Driftwood Studios", :qualified),
  :review(4, ""),
  :move("Brightwater Hotels", :won),
  :redate("Cobalt Freight", :from_quarter_end(-19)),
  :add("Lumen Energy", tom, :qualified, 135_000, :soon(85)),
  :review(3, ""),
  :set_odds(:qualified, 20),
  :redate("Granite Insurance", :from_quarter_end(-12)),
  :add("Meridian Bank", diego, :lead, 260_000, :from_quarter_end(120)),
  :review(2, "Lowered the odds for Qualified"),
  :move("Harbor Credit Union", :won),
  :move("Foxglove Pharma", :proposal),
  :redate("Cobalt Freight", :from_quarter_end(-5)),
  :add("Northstar Retail", mei, :lead, 47_500, :soon(90)),
  :review(1, ""),
  :move("Evergreen Schools", :negotiation),
  :move("Juniper Foods", :negotiation),
  :move("Kestrel Air", :qualified),
  :add("Orchard Labs", amara, :lead, 28_000, :soon(80)),
  :add("Redwood Clinics", diego, :proposal, 58_400, :soon(55)),
  :review(0, "Sent to the board"),
  :move("Evergreen Schools", :won),
  :move("Foxglove Pharma", :lost),
  :move("Alder Health", :negotiation),
  :resize("Alder Health", 84_000),
  :move("Driftwood Studios", :proposal),
  :redate("Cobalt Freight", :from_quarter_end(23)),
  :redate("Granite Insurance", :from_quarter_end(0)),
  :add("Pinecrest Dental", diego, :lead, 22_750, :soon(75)),
  :add("Quill Publishing", mei, :qualified, 56_000, :soon(65)),
  :set_quota(tom, 75_000),
]

pub data Review { day: Date, note: Text, pipeline: Pipeline }
pub data Sample { pipeline: Pipeline, reviews: List<Review> }

pub fn Sample.new(today: Date) -> Sample {
  var sample = Sample { pipeline: Pipeline(), reviews: [] }
  for event in story { sample.play(event, today) }
  sample
}

fn Sample.play(edit self, event: Event, today: Date) {
  match event {
    :add(name, owner, stage, dollars, when) => @pipeline.put(Deal {
      id: name,
      name,
      owner,
      stage,
      amount: dollars * 100,
      closes: when.date(today),
    })
    :move(name, stage) => @pipeline.move(name, stage, none)
    :resize(name, dollars) => @pipeline.put(Deal { ..@deal(name), amount: dollars * 100 })
    :redate(name, when) => @pipeline.put(Deal { ..@deal(name), closes: when.date(today) })
    :set_odds(stage, chance) => @pipeline.set_odds(stage, chance)
    :set_quota(owner, dollars) =>
      @pipeline.set_quota(Seat { owner, quarter: Quarter.of(today) }, dollars * 100)
    :review(weeks_ago, note) => {
      last_monday = shifted(today, -1).monday()
      @reviews.push(Review { day: shifted(last_monday, -7 * weeks_ago), note, pipeline: @pipeline })
    }
  }
}

fn Sample.deal(self, name: Str) -> Deal {
  @pipeline.find(name) else panic("the story has no such deal")
}

fn When.date(self, today: Date) -> Date {
  quarter_end = Quarter.of(today).last_day()
  match self {
    :days_ago(days) => shifted(today, -days)
    :soon(share) => shifted(today, time.days_between(today, quarter_end) * share / 100)
    :from_quarter_end(days) => shifted(quarter_end, days)
  }
}

fn shifted(day: Date, days: Int) -> Date { day.plus_days(days) else panic("the clock is far off") }
