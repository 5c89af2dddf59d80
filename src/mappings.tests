import ./layers { Member }
import ./procfs { Footprint }

const mountinfo = """
  28 32 0:9 / /dev rw - tmpfs tmpfs rw
  31 23 0:27 / /tmp rw shared:4 - tmpfs tmpfs rw
  32 1 254:0 / / rw - ext4 /dev/vda rw
  """

// Each process is its maps, and its part of the shared memory that it has touched.
fn charged(processes: [(Text, Size)], on_machine: Size = 1 << 30) -> Int {
  disks = RamDisks.parse(mountinfo)
  var members: List<Member> = [layers.the_job], mappings: List<List<Mapping>> = [[]]
  for (maps, mapped) in processes {
    members.push(Member { parent: 0, name: "fare", footprint: Footprint { mapped } })
    mappings.push(disks.mappings_in(maps))
  }

  charge_job(members, mappings, on_machine)[0].footprint.charged
}

test "files on a disk, hardware and a process's own pages aren't shared memory" {
  line = each(
    "1000-3000 rw-s 0 fe:00 7 /data/out",
    "1000-3000 rw-s 0 fe:00 7 /data/dev/shm/out",
    "1000-3000 rw-s 0 00:09 7 /dev/nvidia0",
    "1000-3000 rw-p 0 00:09 7 /dev/zero",
    "1000-3000 rw-p 0 00:00 0",
    "ffffffffff600000-ffffffffff601000 --xp 0 00:00 0 [vsyscall]",
  )
  expect charged([(line, 0)]) == 0
}

test "each segment counts once" {
  array = "1000-3000 rw-s 0 00:01 7 /dev/zero (deleted)\n"
  other = each("00:01 8 /dev/zero (deleted)", "00:01 7 /SYSV00000000 (deleted)", "00:1b 7 /tmp/a")
  expect charged([(array, 0x2000), (array + "5000-6000 rw-s 0 {other}\n", 0x3000)]) == 0x3000
}

test "shared memory that isn't listed counts by what each process has of it" {
  expect charged([("", 50), ("", 70)]) == 120
  expect charged([("", 50), ("", 70)], on_machine: 70) == 70
}

test "no text makes a parser panic" (mounts: Text, maps: List<u8>) {
  _ = RamDisks.parse(mounts).mappings_in(maps)
}
