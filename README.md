# shuffle

A Stet package that shuffles, samples and splits hundreds of millions of records from one seed, with the same outcome however many threads help.
