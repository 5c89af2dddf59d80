// A pretend library that starts fresh threads for every call: burst SECONDS THREADS MILLISECONDS
// In each round, every thread uses that many milliseconds of a processor.
#include <pthread.h>
#include <stdlib.h>
#include <time.h>

static double read_clock(clockid_t clock) {
  struct timespec t;
  clock_gettime(clock, &t);
  return t.tv_sec + t.tv_nsec / 1e9;
}

static void *compute(void *seconds) {
  while (read_clock(CLOCK_THREAD_CPUTIME_ID) < *(double *)seconds) {}
  return NULL;
}

int main(int argc, char **argv) {
  double deadline = read_clock(CLOCK_MONOTONIC) + atof(argv[1]), seconds = atof(argv[3]) / 1000;
  int count = atoi(argv[2]);
  pthread_t threads[count];
  while (read_clock(CLOCK_MONOTONIC) < deadline) {
    for (int i = 0; i < count; i++) if (pthread_create(&threads[i], NULL, compute, &seconds)) exit(1);
    for (int i = 0; i < count; i++) pthread_join(threads[i], NULL);
  }
}
