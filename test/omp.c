// A pretend OpenMP analysis: omp LOOPS
// Each parallel loop takes about 5 ms of processor time in all, however many threads share it.
#include <stdlib.h>
#include <time.h>

static double thread_time(void) {
  struct timespec t;
  clock_gettime(CLOCK_THREAD_CPUTIME_ID, &t);
  return t.tv_sec + t.tv_nsec / 1e9;
}

int main(int argc, char **argv) {
  for (int loop = atoi(argv[1]); loop > 0; loop--) {
#pragma omp parallel for
    for (int part = 0; part < 12; part++) {
      double end = thread_time() + 0.005 / 12;
      while (thread_time() < end) {}
    }
  }
}
