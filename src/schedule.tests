import ./fixtures { build_from, fixed_job, march }
import ./model { Shop, Sketches, all_chains, sketched_jobs }

const friday = march(5, 9)

fn Build.durations(self) -> List<Minutes> { @network.jobs.map(job => job.estimate.best) }

test "the floor dries over the weekend, and the load waits for the slower chain" {
  build = build_from(friday, [
    fixed_job("paint", :crew, 6),
    fixed_job("dry", :drying, 48, [0]),
    fixed_job("weld", :crew, 10),
    fixed_job("load", :crew, 2, [1, 2]),
  ])

  finishes = build.lay_out(build.durations())
  expect finishes == [march(5, 15), march(7, 15), march(8, 11), march(8, 13)]
  expect build.end(finishes) == march(8, 13)
}

test "a build that runs past the last date is refused" {
  build = build_from(friday, [fixed_job("carve", :crew, 24 * 365 * 5000)])
  expect build.lay_out(build.durations()) fails PastYear9999 { job: "carve", people: [] }
}

test "each job finishes with the slowest chain that leads to it" (
  shop: Shop,
  start: u8,
  sketches: Sketches,
) {
  build = build_from(march(1, start), sketched_jobs(sketches), shop.calendar())
  jobs = build.network.jobs
  for at, finish in build.lay_out(build.durations()) {
    chains = all_chains(jobs).filter(chain => chain.last() == at)
    slowest = chains.map(chain => shop.chain_finish(jobs, chain, start)).max()
    expect slowest.map(minute => march(1, 0, minute)) == finish
  }
}
