import ./fixtures { build_from, fixed_job, march }
import ./model { Shop, Sketches, all_chains, sketched_jobs }

const friday = march(5, 9)

fn critical_names(build: Build) -> List<Text> {
  jobs = build.network.jobs
  durations = jobs.map(job => job.estimate.best)
  var names = List<Text>()
  for at, is_critical in critical_jobs(build, durations, build.lay_out(durations)) {
    if is_critical { names.push(jobs[at].name) }
  }

  names.sorted()
}

test "two chains that tie for last are both critical, and a shorter one isn't" {
  build = build_from(friday, [
    fixed_job("frame", :crew, 3),
    fixed_job("skin", :crew, 9, [0]),
    fixed_job("weld", :crew, 12),
    fixed_job("sew", :crew, 11),
  ])

  expect critical_names(build) == ["frame", "skin", "weld"]
}

test "the path goes on through a weekend on which the paint was dry early" {
  build = build_from(friday, [
    fixed_job("paint", :crew, 4),
    fixed_job("dry", :drying, 20, [0]),
    fixed_job("seal", :crew, 2, [1]),
    fixed_job("sew", :crew, 7),
  ])

  expect critical_names(build) == ["dry", "paint", "seal"]
}

test "chains tie if each alone would leave the last job until Monday" {
  weld_hours = each(7, 8)
  build = build_from(friday, [
    fixed_job("dry", :drying, 30),
    fixed_job("weld", :crew, weld_hours),
    fixed_job("load", :crew, 2, [0, 1]),
  ])

  expect critical_names(build)
    == if weld_hours == 8 { ["dry", "load", "weld"] } else { ["dry", "load"] }
}

test "the critical jobs are those of the chains that finish last" (
  shop: Shop,
  start: u8,
  sketches: Sketches,
) {
  jobs = sketched_jobs(sketches)
  chains = all_chains(jobs)
  end = chains.map(chain => shop.chain_finish(jobs, chain, start)).max()
  last_chains = chains.filter(chain => shop.chain_finish(jobs, chain, start) == end)
  build = build_from(march(1, start), jobs, shop.calendar())
  expect critical_names(build)
    == Set.of(last_chains.flat_map(chain => chain.map(at => jobs[at].name))).keys().sorted()
}
