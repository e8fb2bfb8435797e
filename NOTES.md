# Notes

## Rules that must always hold
1. A message is shown as delivered only when every recipient's last attempt succeeded, and never while the logs count a recipient that they don't name. Getting through the spam filter isn't delivery.
2. I'm told that a message failed only when a line in its history says so: `failed` or `blocked`, or in Postfix's words, that it bounced, expired, was discarded or bounced by the filter or was rejected with a code that begins with 5.
3. When the logs end before an outcome, I'm told that it's unknown, and not given a guess.
4. A queue number that's reused after a message or a bounce notice has left starts a new history, and never changes the old one.
5. A link takes me to the renumbered message or the bounce notice that it's about, and never to a stranger with the same number.
6. A recipient only loses their row to someone who is logged under the number that they were sent on to. Someone who kept a copy of a forwarded message never loses theirs, and nobody else inherits that copy's delivery or bounce.
7. No log line disappears. Each is in a history or among the other lines, or I'm told that it couldn't be read. A copy of a log never makes a line count twice, or go missing.
8. No words in another server's reply change an outcome, make a link or make a line unreadable.
9. A line says the same thing whichever way its time is written, and whether a rejection's fields have commas or only spaces between them.
10. A traditional time is shown in the year that it's ordered in. Logs whose times all have a year give the same answers on any day that I open them.
11. A filter shows all the messages that match it, and no others.
12. Looking at my logs never changes them.

## Other rules
These add to the rules in README.md, which explains their words.

### Files
- The logs are read once, at the start.
- A file that's missing, unreadable or compressed stops the program with exit code 1. gzip, xz, bzip2 and zstd are known by their contents, and the message names the tool that unpacks each. A wrong command line exits with 2, and Ctrl-C with 130.
- Of identical files, the one that's named first is kept, and a skipped copy causes no warning. Equal lines within one file all count.
- At a tie in merging, the file that began earlier goes first.
- A line that's dated after its file's last line is merged as if it had the next line's time, unless the file also ends earlier than it begins.
- Overlap goes by the lines' own times, to the microsecond, allowing for zones.

### Lines
- A line with nothing but spaces is blank, even if they're Unicode or zero-width ones. It still counts in the line numbers.
- Bytes that aren't UTF-8 are replaced, and the line is still read.
- A line that can't be read is in no history, so outcomes are as if it had never been logged. A warning is shown below the list and every history.
- The two layouts can be mixed, and share their queue numbers. A message with any Postfix line but `removed` needs an `nrcpt` like any other of Postfix's.
- `x` lists the other lines file by file.
- A `NOQUEUE` line that rejects no recipient is among the other lines. Under a number, a rejection with no `to` only gives the sender.
- A status that's cut off, and so doesn't end with `)`, is no attempt, and is only listed. A line that names its own number as NEW is unreadable.
- If the filter's reply names several new numbers, the last counts.
- In lines that run together, `NOQUEUE` counts as the second one's number. A quoted address begins `<"`, and has `@` or `>` after its closing quote.

### Times
- Times are shown as the server wrote them, without converting time zones.
- The computer's clock is read once, when the program starts, and its year is the one in UTC.
- A traditional time of day is read as RFC 3339's is, so `23:59:60` only exists on June 30 and December 31. Only spaces may come between the month and the day.

### Queue numbers and notices
- A `received`, `client=`, `uid=`, `filtered` or `bounce` line takes over its new number even if the last holder has no `removed` line. Whoever was still waiting under it stays unknown. But if the filter gives a message a number that it still holds, its lines under that number carry on, and a notice's can too, as below.
- A bounce notice is a message of its own, with its own outcome. It doesn't change the original's.
- A `bounce` line whose new number is still held by a notice about the same message belongs to that notice, even if the filter gave it that number. It's listed under the number, and adds any new recipients, who wait under it. Earlier attempts stay as they are. If the number has left, or anything else holds it, the line begins a new notice.
- Which of two uses began later goes by the order of the lines. The 60 seconds go by their times, and a use that's dated after the line that names it is within them.
- A use is either part of the message that names it, or its notice. A line that names it as the other kind begins a new use.
- A line that names a use as NEW is one of its lines. So a use that anyone was sent on to never lapses, even if it has a rejection.

### Recipients and outcomes
- An attempt for an address that wasn't on the `received` line adds that recipient.
- Two recipients are the same if they differ only in the case of the domain.
- In the program's own layout, only its `received` line, or a notice's `bounce` lines, account for a message's recipients. Without one, it's never delivered.
- The sender and the `message-id` are the first that are logged under the message's earliest number to have one. A notice is shown as a notice, whatever they are.
- The total is `?` unless the message's first number has an `nrcpt`. If a number has several, the largest counts.
- Someone who was only told to try again doesn't expire. Nobody expires twice without being deferred again.
- A message's attempts are in the order of their lines, except that those under NEW wait for the last Postfix line that sends anyone there from an earlier number. Those that waited follow it, one number at a time.

### Forwarding
- Someone whose place is taken keeps their row if they're tried again after they were sent on, as an alias is when it's one of its own members. Their own statuses still count toward `nrcpt`. Nobody loses their row by taking their own place.
- Someone who is already a recipient, and takes another's place, keeps one row, with their own attempts before the ones that they inherit.
- A line only takes someone's row away if it comes after the last line that sent them to its number, in the order of attempts that's given above. So someone who is sent back to a number that the message still holds keeps their row until a later line takes it, whether an earlier line has them as its `orig_to` or repeats theirs. Toward `nrcpt`, the earlier line still replaces them.
- A `forwarded as` line is another copy's unless it's on the way, from number to number, to the one under which the place is taken. A pass through the spam filter isn't a forward, so it's inherited even if it gave another number.
- Someone who keeps their row for a copy that was never tried has all the lines that sent them on. Whether it says that they left the queue goes by the last of those.
- Someone who kept a copy has the outcome of their own last attempt under any number, which goes after any that they inherit with the forwarding line. So if a later number sends them on and keeps nothing, they're unknown, even once their place is taken.

### The screen
- The outcome filter goes by the whole message, even when an address is given too.
- A Postfix message whose named recipients were all reached, but that may have others, says so below its heading.
- Below 60 columns, an attempt's text is on the rows under its time and queue number.
- The address filter ignores case, spaces at either end and how an accent is encoded. Changing the outcome keeps the address that was typed.
