# Notes

## Open questions about the spec
- **How little is "little queueing"?** Taken as under 10% of the time that the job's threads wanted a processor. One thread too many on 16 processors is 6%, and on 4 it's 20%.
- **Should a job with little queueing be narrowed if it's short of memory?** No: the spec says that it's left as it is.
- **Should a layer ever be widened?** No. Samples can't show that there's work for more workers, or that a library would use more threads.

## Rules that must always hold
1. The widths that I'm given never multiply to more than the processors that my job may use.
2. The widths that I'm given fit in the memory that my job may use, going by what it was seen to hold. If none do, I'm told so.
3. A thread that stayed asleep isn't counted as a competitor.
4. Stages that never overlapped aren't added together.
5. If my job hardly queued, I'm told to leave it as it is.
6. Being watched doesn't change my job: it keeps its input, its output and its exit code, and it isn't killed if the watcher fails.
