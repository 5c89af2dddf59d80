// Knows how some common launchers and threading libraries are told their width.
import exec
import system

// `marker` is part of the name of the library's file. numpy and scipy bundle OpenBLAS under names
// such as libscipy_openblas64_.
pub table Library | marker: Str | variable: Setting {
  gnu_openmp      | "libgomp"   | "OMP_NUM_THREADS"
  llvm_openmp     | "libomp"    | "OMP_NUM_THREADS"
  intel_openmp    | "libiomp"   | "OMP_NUM_THREADS"
  openblas        | "openblas"  | "OPENBLAS_NUM_THREADS"
  mkl             | "libmkl"    | "MKL_NUM_THREADS"
  blis            | "libblis"   | "BLIS_NUM_THREADS"
  julia           | "libjulia"  | "JULIA_NUM_THREADS"
}

// Returns the libraries that are loaded, given a process's /proc/PID/maps.
pub fn libraries_in(maps: [u8]) -> List<Library> {
  var files = Set<Text>()
  for line in maps.split('\n') {
    if line.cut_last('/').1 is some(file) and file.contains(".so") { files.add(file.utf8_lossy()) }
  }

  Library.all.filter(library => files.any(file => file.contains(library.marker)))
}

// Returns the variables that hold these libraries to a number of threads. There are none if that's
// below `min_threads`, since a variable also cuts the threads that no sample counted.
pub fn variables(libraries: [Library], threads: Int, min_threads: Int) -> List<exec.Variable> {
  claim every variable in result { threads >= min_threads and variable.value == "{threads}" }

  var found = List<exec.Variable>()
  if threads < min_threads { return found }
  for library in libraries {
    found.push_unique(exec.Variable { name: library.variable, value: "{threads}" })
  }

  found
}

// Returns those variables as a shell sets them.
pub fn for_threads(libraries: [Library], threads: Int, min_threads: Int) -> Text {
  claim if threads < min_threads { result.is_empty() }

  variables(libraries, threads, min_threads).map(set => "{set.name}={set.value}").join(" ")
}

// Returns the option that holds a launcher to a number of workers, or "" if it isn't known.
pub fn for_launcher(launcher: Str, workers: Int) -> Text {
  claim result.is_empty() or result.ends_with(" {workers}")

  match launcher {
    "xargs" => "xargs -P {workers}"
    "make" | "ninja" => "{launcher} -j {workers}"
    "perl parallel" => "parallel -j {workers}"
    "mpirun" | "mpiexec" | "orterun" | "prterun" | "hydra_pmi_proxy" => "mpiexec -n {workers}"
    else => ""
  }
}
