# Notes

## Open questions
- **May it say "deadlock" while some processes are hidden?** Strictly, any of them could hold the
  pipe, but then an ordinary user would never get the verdict, and on some machines nor would root.
  For now a hidden process makes it a "possible deadlock" only if it could share the pipe or lock by
  inheritance: it's a holder's parent, is in a holder's session, or may descend from a holder's
  oldest visible ancestor. Init, other daemons and whatever is outside a container are assumed not
  to, and the report says so. That's wrong if the job sent one of them the file through a socket.
- **Is a cycle through a named pipe a deadlock?** Anyone could open that pipe later, so for now it's
  only a possible one.

## Rules that must always hold
1. A job that's merely slow is never called deadlocked.
2. It's a deadlock only if nobody outside the cycle could break it.
3. It's a deadlock only if the same waits last through several looks.
4. Looking never disturbs my job: no byte is drained, and no signal is sent.
5. I'm told what couldn't be seen, and what's unseen never counts as stuck.
6. Stopping what the report suggests frees what it says it frees.
