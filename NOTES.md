# Notes

## Open questions
- **Is a conversation private?** Assumed not. It's one shared channel and a guess can be wrong, so
  everyone who is signed in can read every line. An employee's own view is a convenience.
- **Who may join?** Anyone who can reach the service, as an employee, so it belongs on the company's
  network. An admin says who the agents are.
- **What if a reply and a correction disagree?** The spec puts both above a guess, and doesn't rank
  them. Here the correction wins, since people also reply to the wrong line.

## Rules that must always hold
1. Every line is in exactly one conversation.
2. What I wrote is never lost, changed or put out of order.
3. My reply is in the same conversation as the line that it answers, unless an agent moved the reply.
4. A line stays where an agent put it, until an agent moves it again.
5. A line that I've read never becomes unread, and only I can mark a line as read for me.
6. After a correction, every later guess is what it would be with that correction known.
