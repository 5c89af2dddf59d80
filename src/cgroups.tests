import system { FakeDisk }

with Fs, Disk, FileInfo, FileControl = FakeDisk.new()

const version_2 = "30 23 0:26 / /sys/fs/cgroup rw shared:4 - cgroup2 cgroup2 rw,nsdelegate\n"
const hybrid = """
  22 1 8:1 / / rw - ext4 /dev/sda1 rw
  36 27 0:32 / /sys/fs/cgroup rw - tmpfs tmpfs rw,mode=755
  46 36 0:42 / /sys/fs/cgroup/unified rw - cgroup2 cgroup2 rw
  39 36 0:35 / /sys/fs/cgroup/cpuset rw - cgroup cgroup rw,cpuset
  37 36 0:33 / /sys/fs/cgroup/cpu,cpuacct rw - cgroup cgroup rw,cpu,cpuacct
  40 36 0:36 /docker/a /sys/fs/cgroup/memory rw - cgroup cgroup rw,memory
  """

fn put_in_group(name: Str, text: Str) { Fs.files["/sys/fs/cgroup/{name}"] = copy "{text}\n".bytes }

test "a group and those above it, in version 2" {
  mounts = Mounts.parse(version_2)
  expect mounts.groups(:cpu, "0::/slurm/job_7\n") == ["", "slurm/", "slurm/job_7/"]
  expect mounts.groups(:memory, "0::/\n") == [""]
  expect mounts.groups(:cpu, "0::/../other\n").is_empty()
}

test "version 1 has a hierarchy for each controller, and a container sees only part of it" {
  mounts = Mounts.parse(hybrid)
  membership = "4:memory:/docker/a/b\n3:cpuset:/x\n1:cpu,cpuacct:/y\n0::/z\n"
  expect mounts.groups(:cpu, membership) == ["cpu,cpuacct/", "cpu,cpuacct/y/"]
  expect mounts.groups(:memory, membership) == ["memory/", "memory/b/"]
  expect mounts.groups(:memory, "4:memory:/docker/ab\n").is_empty()
  expect mounts.groups(:memory, "0::/z\n") == ["unified/", "unified/z/"]
}

test "a mount's root may have a space in it" {
  mounts = Mounts.parse(`30 23 0:26 /my\040job /sys/fs/cgroup rw - cgroup2 cgroup2 rw`)
  expect mounts.groups(:cpu, "0::/my job/a\n") == ["", "a/"]
}

test "the tightest quota counts, rounded down" {
  put_in_group("a/cpu.max", "250000 100000")
  put_in_group("a/b/cpu.max", "max 100000")
  put_in_group("a/b/c/cpu.max", "400000 50000")
  expect processor_quota(["", "a/", "a/b/", "a/b/c/"]) == 2
  expect processor_quota(["", "a/b/"]) is none
}

test "a version 1 quota, and one of under a processor" {
  put_in_group("cpu/cpu.cfs_quota_us", "-1")
  put_in_group("cpu/a/cpu.cfs_quota_us", "50000")
  put_in_group("cpu/a/cpu.cfs_period_us", "100000")
  expect processor_quota(["cpu/"]) is none
  expect processor_quota(["cpu/", "cpu/a/"]) == 1
}

test "the room under a memory limit includes cached files" {
  put_in_group("a/memory.max", "1000")
  put_in_group("a/memory.high", "max")
  put_in_group("a/memory.current", "700")
  put_in_group("a/memory.stat", "anon 5\ninactive_file 30\nactive_file 20")
  expect memory_room(["", "a/"]) == 350
  put_in_group("a/memory.high", "600")
  expect memory_room(["", "a/"]) == -50
}

test "a version 1 memory limit" {
  put_in_group("memory/memory.limit_in_bytes", "9223372036854771712")
  put_in_group("memory/a/memory.limit_in_bytes", "1000")
  put_in_group("memory/a/memory.usage_in_bytes", "700")
  put_in_group(
    "memory/a/memory.stat",
    "active_file 1\ntotal_inactive_file 30\ntotal_active_file 20",
  )
  expect memory_room(["memory/"]) is none
  expect memory_room(["memory/", "memory/a/"]) == 350
}

test "a limit that can't be read isn't taken for no limit" {
  put_in_group("a/cpu.max", "100000 100000")
  Fs.denied = ["/sys/fs/cgroup/a/cpu.max"]
  expect processor_quota(["a/"]) fails io.Error { reason: :denied, .. }
}
