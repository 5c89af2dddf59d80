const maps = """
  55d812fc5000-55d812fc7000 r--p 00000000 fe:00 11 /usr/bin/python3.11
  7f0000000000-7f0000001000 r-xp 00000000 fe:00 12 /venv/numpy.libs/libscipy_openblas64_-ff65.so
  7f0000001000-7f0000002000 r-xp 00000000 fe:00 13 /usr/lib/libgomp.so.1.0.0
  7f0000002000-7f0000003000 r-xp 00000000 fe:00 14 /opt/libmkl/libiomp5.so
  7f0000003000-7f0000004000 r--p 00000000 fe:00 15 /data/libblis.csv
  7fff9d32f000-7fff9d330000 rw-p 00000000 00:00 0  [stack]
  """

test "each variable is given once, and only for a library that's loaded" {
  expect for_threads(libraries_in(maps), 2, 1) == "OMP_NUM_THREADS=2 OPENBLAS_NUM_THREADS=2"
  expect for_threads(libraries_in(""), 2, 1) == ""
}

test "no variable is given below the threads to keep" {
  expect for_threads([:mkl], 2, 2) == "MKL_NUM_THREADS=2" and for_threads([:mkl], 2, 3) == ""
}

test "a launcher's option" {
  expect for_launcher("make", 3) == "make -j 3"
  expect for_launcher("perl parallel", 3) == "parallel -j 3"
  expect for_launcher("mpirun", 3) == "mpiexec -n 3"
  expect for_launcher("python3.11 fit.py", 3) == ""
}
