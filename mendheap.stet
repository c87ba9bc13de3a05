// A heap that detects a program's overruns and early frees, and then pads or delays only the guilty
// call sites on later runs.

pub module
