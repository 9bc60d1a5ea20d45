# Notes

## Open questions
- **Who is the parent of a top job?** `slots start` asks the broker, and then runs the job itself, so
  that the job has its user's terminal, folder and variables, and outlives the broker. The broker
  launches nothing.
- **Is a "simulation group" several Unix users?** A broker serves only the user who runs it, since it
  has to inspect and signal the jobs. A group shares one by sharing an account.
- **Should slots stand idle for a wide request?** They do: when it's a wide request's turn, slots are
  saved up for it, however long the running work takes. Otherwise narrow requests would starve it.

## Rules that must always hold
1. Never more slots are handed out than exist, even after the broker restarts.
2. A branch's slots stay counted while any process that it started is running, even if its parent is
   dead, and they come back once none is.
3. Slots are lent only downward, by a parent that is waiting, and it gets them back.
4. A job can't get a bigger share by spawning more descendants.
5. A slow or quiet job is never stopped as deadlocked.
6. A deadlock is broken by stopping the branch with the least work to lose, and every forced stop
   names the waits that justified it.
