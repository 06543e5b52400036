// A task table for a simulated kernel, which monitors can read in small pieces while it changes.

pub module
