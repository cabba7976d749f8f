# Notes

## Open questions about the spec
- **What does a terminal do with a message?** The spec gives no protocol, so README.md sets one: a
  message is applied whole or not at all, and never after one with a higher version. If real
  terminals can apply part of a message, a rejection would have to make their condition unknown.
- **Should one rejected setting hold up the others?** It does. The spec wants every update to give
  exactly the desired settings, so the retry has the rejected setting in it again, until the terminal
  takes it or the vendor changes it.
- **Who delivers the messages?** Something else does. This program can't tell whether a message has
  been picked up, so it counts as sent from the moment that it's recorded.

## Rules that must always hold
1. A terminal's desired settings are its own, then its store's, then its chain's.
2. Applying an update to its stated starting version gives exactly the desired settings.
3. A terminal gets a small update only when we know what it holds, and otherwise a complete
   replacement. It gets nothing only when we know that it holds what's desired.
4. Sending never counts as confirmation.
5. A late or repeated acknowledgment never moves the record backward.
6. Settings declared as a group always travel together.
7. No message goes out before it's on record, and no version number is used for two messages.
