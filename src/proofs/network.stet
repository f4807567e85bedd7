// Why sorting the jobs by their waits keeps each person's jobs in turn, so that the job before one
// in a person's turns is also their last one before it in the network.
part of network

// Whether `other` is this person's last job before turn number `turn`.
spec fn is_last_turn_before(
  jobs: [Job],
  turns: Order,
  turn: Int,
  person: Size,
  other: Int,
) -> Bool {
  require turns.jobs.size == jobs.size

  0 <= other < jobs.size
    and turns.places[other] < turn
    and jobs[other].who().has(person)
    and every between, job in jobs {
      if turns.places[other] < turns.places[between] < turn { not job.who().has(person) }
    }
}

spec fn has_waits_in_turn(jobs: [Job], turns: Order, at: Int, waits: [Size]) -> Bool {
  require turns.jobs.size == jobs.size, 0 <= at < jobs.size

  every other: Size {
    waits.has(other)
      == (jobs[at].after.has(other) or any person in jobs[at].who() {
        is_last_turn_before(jobs, turns, turns.places[at], person, other)
      })
  }
}

spec fn are_waits_in_turn(jobs: [Job], turns: Order, waits: [List<Size>]) -> Bool {
  turns.jobs.size == jobs.size
    and waits.size == jobs.size
    and every at in 0..jobs.size { has_waits_in_turn(jobs, turns, at, waits[at]) }
}

spec fn is_sorted_by(waits: [List<Size>], sorted: Order) -> Bool {
  sorted.jobs.size == waits.size and every at in 0..waits.size {
    every other in waits[at] {
      other < waits.size and sorted.places[other] < sorted.places[at]
    }
  }
}

// A person's job waits for their one before it, and so on back to any earlier one.
proof fn stays_in_turn(
  listed: [Job],
  turns: Order,
  waits: [List<Size>],
  sorted: Order,
  person: Size,
  earlier: Int,
  at: Int,
) {
  require are_waits_in_turn(listed, turns, waits), is_sorted_by(waits, sorted)
  require 0 <= earlier < listed.size, 0 <= at < listed.size
  claim if listed[earlier].who().has(person)
      and listed[at].who().has(person)
      and turns.places[earlier] < turns.places[at] {
    sorted.places[earlier] < sorted.places[at]
  }

  decreases turns.places[at]

  if listed[earlier].who().has(person)
      and listed[at].who().has(person)
      and turns.places[earlier] < turns.places[at] {
    if turns.jobs[..turns.places[at]].find_last_where(other => listed[other].who().has(person))
        is some(turn) {
      last = turns.jobs[turn]
      stays_in_turn(listed, turns, waits, sorted, person, earlier, last)
    }
  }
}

proof fn sorting_keeps_the_waits(
  listed: [Job],
  turns: Order,
  listed_waits: [List<Size>],
  sorted: Order,
  jobs: [Job],
  waits: [List<Size>],
) {
  require are_waits_in_turn(listed, turns, listed_waits), is_sorted_by(listed_waits, sorted)
  require jobs.size == listed.size, waits.size == listed.size
  require every place, at in sorted.jobs {
    jobs[place].team == listed[at].team and every other in 0..listed.size {
      jobs[place].after.has(sorted.places[other]) == listed[at].after.has(other)
        and waits[place].has(sorted.places[other]) == listed_waits[at].has(other)
    }
  }

  require every place in 0..jobs.size {
    (every other in jobs[place].after { other < jobs.size })
      and every other in waits[place] { other < jobs.size }
  }

  claim every at, _ in jobs { are_waits_of(jobs, at, waits[at]) }

  prove every person: Size {
    every one in 0..listed.size {
      every other in 0..listed.size {
        if listed[one].who().has(person) and listed[other].who().has(person) {
          (turns.places[one] < turns.places[other]) == (sorted.places[one] < sorted.places[other])
        }
      }
    }
  } by {
    stays_in_turn(listed, turns, listed_waits, sorted, person, one, other)
    stays_in_turn(listed, turns, listed_waits, sorted, person, other, one)
  }

  prove every place, at in sorted.jobs {
    every person in listed[at].who() {
      every other in 0..listed.size {
        is_last_job_before(jobs, place, person, sorted.places[other])
          == is_last_turn_before(listed, turns, turns.places[at], person, other)
      }
    }
  }
}
