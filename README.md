# buckets

Assigns visitors to page experiments by salted hashing, and audits a plan for lopsided splits and hidden links between experiments.
