// Shuffles, samples and splits records from one seed, with the same outcome at any thread count.

pub module
