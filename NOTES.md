# Notes

## Open questions
- **May a user who can't see every process be told "deadlock"?** A hidden process could hold a
  pipe's other end or share a lock. For now the answer is no: the report tells the whole story,
  calls it a possible deadlock, and says that root could confirm it.
- **Is a cycle through a named pipe a deadlock?** Anyone could open that pipe later, so for now it's
  only a possible one.

## Rules that must always hold
1. A job that's merely slow is never called deadlocked.
2. It's a deadlock only if nobody outside the cycle could break it.
3. It's a deadlock only if the same waits last through several looks.
4. Looking never disturbs my job: no byte is drained, and no signal is sent.
5. I'm told what couldn't be seen, and what's unseen never counts as stuck.
6. Stopping what the report suggests frees what it says it frees.
