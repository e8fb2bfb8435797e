# Notes

## Open questions about the spec
None.

## Rules that must always hold
1. A message is shown as delivered only when every recipient's last attempt succeeded. Getting through the spam filter isn't delivery.
2. When the logs end before an outcome, I'm told that it's unknown, and not given a guess.
3. A queue number that's reused after a message has left starts a new history, and never changes the old one.
4. A link takes me to the renumbered message or the bounce notice that it's about, and never to a stranger with the same number.
5. No log line disappears. Each is in a history, or I'm told that it couldn't be read.
6. A filter shows all the messages that match it, and no others.
7. Looking at my logs never changes them.
8. I'm told that a message failed only when a line in its history says `failed` or `blocked`.
9. A copy of a log never makes a line count twice, or go missing.
10. A number that's reused after a notice has left never changes that notice.

## Other rules
- The layout is the program's own, which README.md gives. A server that writes another needs its logs converted first.
- One failed recipient makes the message failed, even while another waits. The waiting one is shown as unknown.
- A message whose arrival isn't logged is never delivered, even if each attempt succeeded. It's unknown, or failed if a recipient failed.
- A number never expires. It's held until a line frees it or takes it over, so a missing log in the middle can join two messages.
- A last line with no newline is read as it stands.
- Files are merged by time, but a file's own lines are never reordered, even if its clock was set back. At a tie, the file that began earlier goes first.
- A line that's dated after its file's last line is merged as if it had the next line's time, unless the file also ends earlier than it begins.
- Files that overlap are merged like any others, since a filter may keep a log of its own. Overlap goes by readable lines' own times, to the microsecond, allowing for zones. Files that only meet at one time don't overlap, and a single file never does.
- A file whose bytes are the same as another's, or the beginning of them, is skipped, and causes no warning. Of identical files, the one that's named first is kept. Files that only share some lines are both read, and equal lines within one file all count.
- A file that's missing, unreadable or compressed stops the program with exit code 1. gzip, xz, bzip2 and zstd are known by their contents, and the message names the tool that unpacks each. A wrong command line exits with 2, and Ctrl-C with 130.
- The logs are read once, at the start. The list has the message that appeared last at the top.
- Times are shown as the server wrote them, without converting time zones.
- Below 60 columns, an attempt's text is on the rows under its time and queue number.
- A `received`, `filtered` or `bounce` line takes over its new number even if the last holder has no `removed` line. Whoever was still waiting under it stays unknown. But if the filter gives a message a number that it still holds, its lines under that number carry on, and a notice's can too, as below.
- A bounce notice is a message of its own, with its own outcome. It doesn't change the original's.
- A `bounce` line whose new number is still held by a notice about the same message belongs to that notice, even if the filter gave it that number. It's listed under the number, and adds any new recipients, who wait under it. Earlier attempts stay as they are. If the number has left, or anything else holds it, the line begins a new notice.
- An attempt for an address that wasn't on the `received` line adds that recipient.
- Two recipients are the same if they differ only in the case of the domain. The address filter ignores case altogether.
- The outcome filter goes by the whole message, even when an address is given too.
- A line with nothing but spaces is blank, even if they're Unicode or zero-width ones. It still counts in the line numbers.
- Bytes that aren't UTF-8 are replaced, and the line is still read.
- A line that can't be read is in no history, so outcomes are as if it had never been logged. A warning is shown below the list and every history.
