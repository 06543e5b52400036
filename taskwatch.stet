// A task table for a simulated kernel, which monitors can read in small pieces while it changes.

pub module

part records

// This is kernel code, so a release has to prove each index and sum.
must only panic explicitly
