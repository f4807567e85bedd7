import ./beta { Beta }
import ./fixtures { fixed_job, nine_to_five }
import ./main { run_command, weekend_plan }
import ./people { Teams }

// Jobs named "0", "1" and so on, which wait for the jobs at these positions.
fn numbered(waits: [List<Size>]) -> List<Job> {
  List.filled_by(waits.size, at => fixed_job("{at}", :crew, 1, waits[at]))
}

test "a job may be listed before what it waits for" {
  jobs = Network(numbered([[2], [], [1]]), Order.unchanged(3)).jobs
  expect jobs.map(job => job.name) == ["1", "2", "0"]
  expect jobs.map(job => job.after) == [[], [0], [1]]
}

test "a job also waits for the one before it for each of its people" {
  var jobs = numbered([[], [], [0], [], [], [1]])
  whos: List<List<Size>> = [[0], [1], [], [0, 1], [1, 2], [0]]
  var teams = Teams(nine_to_five(), List.filled(3, Person { name: "", works: [true; 7], away: [] }))
  for at, who in whos {
    if not who.is_empty() { jobs[at].team = teams.team_of(who) }
  }

  expect Network(jobs, Order.unchanged(6)).waits == [[], [], [0], [0, 1], [3], [1, 3]]

  // Now job 3 has the first turn.
  network = Network(jobs, Order([3, 0, 1, 2, 4, 5]))
  expect network.jobs.map(job => job.name) == ["3", "0", "1", "2", "4", "5"]
  expect network.waits == [[], [0], [0], [1], [2], [2, 1]]
}

test "a job that waits for itself is a circle" {
  expect refuse_circles(numbered([[], [1]])) fails Circles { names: [["1"]] }
}

test "every circle is named, and not the jobs that are only stuck behind one" {
  expect refuse_circles(numbered([[1], [2], [3], [1], [5], [4, 0]])) fails Circles {
    names: [["1", "2", "3"], ["4", "5"]],
  }
}

test "circles that share a job are both named" {
  expect refuse_circles(numbered([[1, 2], [0], [0]])) fails Circles {
    names: [["0", "1"], ["2", "0"]],
  }
}

fn leads_to(waits: [List<Size>], from: Int, to: Int, steps: Int) -> Bool {
  steps > 0 and waits[from].any(next => next == to or leads_to(waits, next, to, steps - 1))
}

fn number(name: Str) -> Size { Size(name.to_int() else panic("jobs are named by number")) }

test "any four jobs are either ordered with their waits kept, or their circles are named" {
  for links in 0..1 << 16 {
    waits = List.filled_by(4, from => {
      [Size(0), 1, 2, 3].filter(to => ((links >> (from * 4 + to)) & 1) == 1)
    })

    on_circles = Set.of([0, 1, 2, 3].filter(job => leads_to(waits, job, job, 4)))
    refuse_circles(numbered(waits)) catch circles {
      expect Set.of(circles.names.flat_map(circle => circle.map(name => Int(number(name)))))
        == on_circles
      for circle in circles.names {
        for at, name in circle {
          expect waits[number(name)].has(number(circle[(at + 1) % circle.size]))
        }
      }

      continue
    }

    expect on_circles.is_empty()
    network = Network(numbered(waits), Order.unchanged(4))
    expect network.jobs.map(job => number(job.name)).sorted() == [0, 1, 2, 3]
    for job in network.jobs {
      expect job.after.map(at => number(network.jobs[at].name)) == waits[number(job.name)]
    }
  }
}

test "circles are named, and nothing is drawn or forecast" {
  text = weekend_plan.replace("8h\n", "8h\nafter: Load truck\n")
  ending = run_command("{text}\njob: Sew\ntakes: 1h 1h 1h\nafter: Sew")
  expect ending.errors == [
    `set-ready: plan: jobs wait in a circle: "Paint floor" waits for "Load truck", which waits for `
      + `"Floor dries", which waits for "Paint floor"`,
    `set-ready: plan: jobs wait in a circle: "Sew" waits for "Sew"`,
  ]
  expect ending.exit_code == 1 and ending.output == "" and Beta.draw.calls.is_empty()
}

test "a circle is named from its first job, without one that's stuck behind it" {
  text = """
    start: 2027-03-01
    load-in: 2027-03-12
    job: Load truck
      after: Skin flats
      takes: 1h 2h 3h
    job: Frame flats
      after: Paint flats
      takes: 1d 2d 3d
    job: Skin flats
      after: Frame flats
      takes: 1d 2d 3d
    job: Paint flats
      after: Skin flats
      takes: 1d 2d 3d
    """

  expect run_command(text).refusal(1)
    == `plan: jobs wait in a circle: "Frame flats" waits for "Paint flats", which waits for `
      + `"Skin flats", which waits for "Frame flats"`
}
