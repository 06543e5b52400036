# taskwatch
A task table for a simulated kernel, which monitors can read in small pieces while tasks are born
and die.
