// Reads what the manager asks to shorten, as in --shorten "Weld staircase=1d".
import unicode
import ./comparison { Cut, Percent }
import ./network { Job }
import ./phrases
import ./schedule { Build }
import ./calendar { Shift }

// `cuts` has one for each job. `summary` has an item such as "Weld staircase by 1d" for each
// request.
pub data Shortening { cuts: List<Cut>, summary: List<Text> }

pub data Refused { request: Text, reason: Text }

pub fn parse(build: Build, requests: [Text]) -> Shortening {
  jobs = build.network.jobs
  var cuts = List.filled(jobs.size, Cut.nothing), summary = List<Text>()
  for request in requests {
    (name, some(amount)) = request.cut_last('=')
      else fail Refused { request, reason: "expected JOB=AMOUNT" }

    key = unicode.name_key(name)
    at = jobs.find_where(job => unicode.name_key(job.name) == key)
      else fail Refused { request, reason: "the plan has no such job" }
    if cuts[at] is not :nothing {
      fail Refused { request, reason: "that job is already shortened" }
    }

    cut = read_cut(amount.trim(), jobs[at], build.calendar.shift)
      else fail Refused { request, reason: "expected an amount such as 90min, 6h, 1.5d or 25%" }
    if cut is :minutes(minutes) and minutes > jobs[at].estimate.worst {
      fail Refused { request, reason: "that's more than the job takes at its worst" }
    }

    cuts[at] = cut
    summary.push("{jobs[at].name} by {amount.trim()}")
  }

  Shortening { cuts, summary }
}

fn read_cut(amount: Str, job: Job, shift: Shift) -> Cut? {
  match amount.strip_suffix("%") {
    some(digits) => :percent(try Percent.of(try digits.parse_digits(10)))
    none => :minutes(try phrases.duration(amount, job.kind, shift))
  }
}
