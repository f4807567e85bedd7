// Stand-ins for Python, for what the real one can't be made to do.
import sim { Sim }
import tasks

pub type Fault = killed | late | broken | raises | not_finite | out_of_bounds | too_few

// Gives sound draws, except for one batch of one job.
pub data FaultyPython { fault: Fault, batch: Int, job: Text }

pub FaultyPython is Beta {
  fn draw(self, stream: Str, _alpha: F64, beta: F64, count: Int) -> Beta.draw {
    if not stream.ends_with("/{@batch}/{@job}") { return :ok(List.filled(count, 0.5)) }
    all_but_one = List.filled(count - 1, 0.5)
    match @fault {
      :killed => panic("the library's process ended")  // As the real call does.
      :late => :timed_out
      :broken => :malformed
      :raises => Beta.draw(stream, -1.0, beta, count)  // The real Python refuses this alpha.
      :not_finite => :ok(all_but_one + [F64.nan()])
      :out_of_bounds => :ok(all_but_one + [1.5])
      :too_few => :ok(all_but_one)
    }
  }
}

// Takes `busy` to answer for one batch of one job. Before that, the whole run is suspended for each
// of the pauses, as by Ctrl-Z.
pub data SlowPython { batch: Int, job: Text, pauses: List<Duration> = [], busy: Duration = 1ms }

pub SlowPython is Beta {
  fn draw(self, stream: Str, _alpha: F64, _beta: F64, count: Int) -> Beta.draw {
    if stream.ends_with("/{@batch}/{@job}") {
      for pause in @pauses {
        sim.pause(Sim.caller(), pause)
        if tasks.sleep(1ms) is not :woke { return :canceled }
      }

      if tasks.sleep(@busy) is not :woke { return :canceled }
    }

    :ok(List.filled_by(count, run => F64(run) / F64(count)))
  }
}

// Gives every job the `usual` draw, except in the very first build.
pub data OneOddBuild { usual: F64 }

pub OneOddBuild is Beta {
  fn draw(self, stream: Str, _alpha: F64, _beta: F64, count: Int) -> Beta.draw {
    is_first_batch = stream.contains("/0/")
    :ok(List.filled_by(count, run => if is_first_batch and run == 0 {
      1.0 - @usual
    } else {
      @usual
    }))
  }
}
