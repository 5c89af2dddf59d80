// Makes the files of a pretend /proc for the tests.

pub data FakeThread { state: Text = "S", ran: Duration = 0s, queued: Duration = 0s }

// The first thread's id is the pid, and the others follow it.
pub data FakeTask {
  pid: Int,
  parent: Int,
  name: Text = "sh",
  started: Int = 1,
  threads: List<FakeThread> = [FakeThread {}],
}

pub fn stat_line(task: FakeTask, thread: FakeThread) -> Text {
  "{task.pid} ({task.name}) {thread.state} {task.parent} 1 1 0 -1 0 0 0 0 0 0 0 0 0 20 0"
    + " {task.threads.size} 0 {task.started} 0 256 0\n"
}
