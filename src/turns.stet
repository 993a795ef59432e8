// Every write to the store has to take its turn here, so that none goes ahead of a long edit.
