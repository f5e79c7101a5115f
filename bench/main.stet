// Plans a large made-up item, as in `bench mail 100`, and says how long that took.

import ./workloads { Workload }

fn main() -> u8 {
  [name, count] = Env.args() else return usage()
  workload = Workload.from_name(name.utf8() else return usage()) else return usage()
  part_count = Size.of(count.to_int() else return usage()) else return usage()

  start = Clock.monotonic()
  outcome = workload.run(part_count)
  Console.print("{outcome}, in {Clock.monotonic() - start}")
  0
}

fn usage() -> u8 {
  Log.line("usage: bench {Workload.all.map(workload => workload.name).join("|")} PARTS")
  2
}
