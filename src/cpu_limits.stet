// Finds how many processors Linux gives a sample's competitors.
import ./activity
import ./cgroups { Mounts }
import ./division { Width }
import ./procfs { CpuRange }
import ./samples { Processors }

// `cpus` are where the competitors may run, and `memberships` their processes' control groups.
// Returns none if there aren't any, or if they're all exiting and their limits can't be read.
pub fn given_processors(cpus: [CpuRange], mounts: Mounts, memberships: [Text]) -> Processors? {
  claim if succeeds and result is some(given) {
    last cgroups.processor_quota(_) returned quota
      and is_fewest(given.count, activity.cpus_below(cpus, activity.cpu_numbers), quota, none)
  }

  if memberships.is_empty() { return none }
  affinity = Width.of(activity.count_cpus(cpus)) else panic("a competitor may run somewhere")
  quota = cgroups.processor_quota(mounts.shared_groups(:cpu, memberships))
  Processors { count: affinity, limit: :affinity }.at_most(quota, :quota)
}

pub spec fn is_fewest(count: Int, affinity: Int, quota: Width?, asked: Width?) -> Bool {
  count <= affinity
    and (if quota is some(limit) { count <= limit })
    and (if asked is some(limit) { count <= limit })
    and (count == affinity or (quota else 0) == count or (asked else 0) == count)
}
