// A pretend analysis whose threads sleep at a barrier after each bit of work: barrier SECONDS THREADS
#include <pthread.h>
#include <stdlib.h>
#include <unistd.h>

static pthread_barrier_t barrier;

static void *compute(void *unused) {
  for (;;) {
    for (volatile int i = 0; i < 100000; i++) {}
    pthread_barrier_wait(&barrier);
  }
  return unused;
}

int main(int argc, char **argv) {
  int threads = atoi(argv[2]);
  pthread_t thread;
  pthread_barrier_init(&barrier, NULL, threads);
  for (int i = 0; i < threads; i++) if (pthread_create(&thread, NULL, compute, NULL)) exit(1);
  sleep(atoi(argv[1]));
}
