# Notes

## Open questions about the spec
- **Which layout?** The spec asks for a simple documented one and names no server, so the program has its own, which README.md gives. A server that writes another needs its logs converted first.
- **What's a message that failed for one recipient while another is still waiting?** It's shown as failed, since it's already known not to have reached everyone. The waiting recipient is shown as unknown.
- **What if the logs begin after a message arrived?** They don't list its recipients then, so it's never shown as delivered, even if each attempt in them succeeded. It's unknown, or failed if one failed.

## Rules that must always hold
1. A message is shown as delivered only when every recipient's last attempt succeeded. Getting through the spam filter isn't delivery.
2. When the logs end before an outcome, I'm told that it's unknown, and not given a guess.
3. A queue number that's reused after a message has left starts a new history, and never changes the old one.
4. A link takes me to the renumbered message or the bounce notice that it's about, and never to a stranger with the same number.
5. No log line disappears. Each is in one history, or I'm told that it couldn't be read.
6. A filter shows all the messages that match it, and no others.
7. Looking at my logs never changes them.
