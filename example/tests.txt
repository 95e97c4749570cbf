parses-dates
crashes-once
sums-totals
rounds-wrongly
deadlocks
sends-mail
