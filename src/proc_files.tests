import system { FakeDisk }

with Fs, Disk, FileInfo, FileControl = FakeDisk.new()

test "a process that has exited has no threads" { expect list_ids("/proc/60/task").is_empty() }
