# threadfit
Finds nested parallelism in a Linux job, where every worker starts its own full set of threads, and proposes a division that fits. It's being built: see SPEC.md and NOTES.md.
