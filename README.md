# Locomotives for Cane Runs

An HTTP service, on Postgres, that finds the locomotives able to complete a cane collection run.
