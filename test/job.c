// A pretend analysis: job SECONDS BUSY_THREADS [SLEEPERS [POLLERS [MEBIBYTES [START_SECONDS]]]]
// The main thread is one of the busy ones, and works alone during the start. Pollers wake every
// 10 ms and do nothing.
#include <pthread.h>
#include <stdlib.h>
#include <string.h>
#include <time.h>
#include <unistd.h>

static double deadline;
char *volatile held;

static double now(void) {
  struct timespec t;
  clock_gettime(CLOCK_MONOTONIC, &t);
  return t.tv_sec + t.tv_nsec / 1e9;
}

static void *compute(void *unused) { while (now() < deadline) {} return unused; }
static void *doze(void *unused) { for (;;) pause(); return unused; }
static void *poll_often(void *unused) { for (;;) usleep(10000); return unused; }

static void start(int count, void *(*work)(void *)) {
  pthread_t thread;
  for (int i = 0; i < count; i++) if (pthread_create(&thread, NULL, work, NULL)) exit(1);
}

int main(int argc, char **argv) {
  if (argc > 5) {
    size_t bytes = (size_t)atoi(argv[5]) << 20;
    held = malloc(bytes);
    memset(held, 1, bytes);
  }
  if (argc > 6) {
    deadline = now() + atof(argv[6]);
    compute(NULL);
  }
  if (argc > 3) start(atoi(argv[3]), doze);
  if (argc > 4) start(atoi(argv[4]), poll_often);
  deadline = now() + atof(argv[1]);
  start(atoi(argv[2]) - 1, compute);
  compute(NULL);
}
