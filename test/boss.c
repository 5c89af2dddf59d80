// A pretend OpenMP solver whose first thread sleeps, and that refuses to run alone: boss SECONDS
#include <omp.h>
#include <stdio.h>
#include <stdlib.h>
#include <unistd.h>
int main(int argc, char **argv) {
  if (omp_get_max_threads() < 2) { fputs("boss: needs two threads\n", stderr); return 1; }
  double end = omp_get_wtime() + atof(argv[1]);
#pragma omp parallel
  while (omp_get_wtime() < end) if (omp_get_thread_num() == 0) usleep(20000);
}
