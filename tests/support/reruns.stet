// Lets a script run itself again on other numbers of cores. Its main begins with:
//
//     if reruns.is_rerun() { return reruns.report(work_out_answer()) }

import cores
import exec

data Disagreement { core_count: Text }

pub fn is_rerun() -> Bool { not Env.args().is_empty() }

// The count shows that the rerun really had the cores that were asked for.
pub fn report(answer: Str) { Console.print("{cores.count()} {answer}") }

// Fails unless a rerun on each number of cores reports this answer.
pub fn expect_answer(answer: Str, core_counts: [Setting]) {
  for count in core_counts {
    options = exec.Start { settings: [exec.EnvVar { name: "STET_CORES", value: count }] }
    if exec.output("/proc/self/exe rerun", options) != "{count} {answer}\n" {
      fail Disagreement { core_count: "{count}" }
    }
  }
}
