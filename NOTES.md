# Notes

## Open questions about the spec
- **An interrupted run leaves exactly the bytes of the last success. Does the step run again?** Rule 1
  says no, and rule 2 says yes. We take the safer one: it runs again. A step with no outputs has
  nothing to distrust, so rule 1 decides.

## Rules that must always hold
1. A step whose command and inputs are byte for byte the same as at its last success, with its
   outputs intact, never reruns. That holds even if the step that makes an input has just run.
2. An interrupted step's output never counts as current.
3. A step that read a stale file runs again.
4. After a build that succeeds, my outputs are what a build from scratch would have made.
5. No more commands run at once than I allowed, and none starts before its declared inputs are made.
6. The build ends when its commands do, and its account gives a true reason for every step.
