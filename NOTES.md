# Notes

## Rules that must always hold
1. Every test that I list appears exactly once in the report, however the run ends.
2. A test that fails and then passes is called flaky, and both attempts are kept.
3. A test is never called passed or flaky unless its child said that it passed.
4. A crash or a hang costs only the test that had begun. Tests that never began go back in line without losing a retry.
5. A retry runs alone, in a new child. No test runs in two places at once, after it has passed, or beyond its retries.
6. No worker sits idle while a test is waiting.
7. Saving durations never loses those of tests that this run didn't time.
