# Reviews

## 2027-01-08, at 4484869

I drove the built program on a terminal. I tried the examples, traditional times alone, mixed and over New Year, rotated, linked, piped, CRLF and cut-off files, reused numbers, aliases, forwarding, rejections, quoted addresses, escape codes in a log, and an 8 by 4 screen. A million lines, one message with 50,000 recipients, and one with 20,000 numbers each loaded in under 2 seconds. Nothing panicked. There's no Postfix or Amavis here, so I wrote their lines from the tickets and from memory.

### Bugs, worst first

**1. A message that was rejected under a number takes the lines of a later notice or forward that reuses it.** Postfix writes no `removed` for mail that it rejects, and no `client=` or `uid=` for mail that it makes itself.

    Jan  4 09:00:00 mail postfix/smtpd[1]: B2: client=mx.aunt.example[192.0.2.7]
    Jan  4 09:00:01 mail postfix/cleanup[2]: B2: milter-reject: END-OF-MESSAGE from mx.aunt.example[192.0.2.7]: 4.7.1 Try again later; from=<may@aunt.example> to=<ann@home.example> proto=ESMTP helo=<mx>
    Jan  6 10:00:00 mail postfix/qmgr[3]: A1: from=<ann@home.example>, size=900, nrcpt=1 (queue active)
    Jan  6 10:00:01 mail postfix/smtp[4]: A1: to=<grandpa@oldisp.example>, relay=none, status=bounced (Host not found)
    Jan  6 10:00:01 mail postfix/cleanup[2]: B2: message-id=<notice@home.example>
    Jan  6 10:00:01 mail postfix/qmgr[3]: B2: from=<>, size=2900, nrcpt=1 (queue active)
    Jan  6 10:00:01 mail postfix/bounce[5]: A1: sender non-delivery notification: B2
    Jan  6 10:00:02 mail postfix/local[6]: B2: to=<ann@home.example>, relay=local, status=sent (delivered to mailbox)
    Jan  6 10:00:02 mail postfix/qmgr[3]: B2: removed

- Right: May's message has just lines 1 and 2, and the notice is delivered, 1 of 1. SPEC.md says that a number reused after a message has left starts a new history (and rule 3). NOTES.md says that a number never expires, but the only cost that it and README.md give is for a missing log, and none is missing here.
- Seen: May's message also has lines 5 and 6, and is titled `<notice@home.example>`. The notice is unknown, 1 of ?. There's no warning. A forward that reuses the number is likewise unknown, though it arrived.
- Worse: with `deferred` on line 4 and `sender delay notification` on line 7, **May's message, which was never accepted, is delivered, 1 of 1.** It should be unknown.

**2. A sender's quoted address can put a rejection under other people's names.**

    Jan  4 09:00:00 mail postfix/smtpd[1]: NOQUEUE: reject: RCPT from x.example[192.0.2.9]: 554 5.7.1 Denied; from=<"a; from=<may@aunt.example> to=<ann@home.example>"@x.example> to=<bob@home.example> proto=ESMTP helo=<x>

- Right: a failed message from the address at x.example to Bob. The address is a legal one, and any stranger can choose it.
- Seen: a failed message from may@aunt.example to ann@home.example, and `/bob` finds nothing.
- Similarly, `A1: to=<"a, status=b"@far.example>, relay=mx, status=bounced (550 no)` isn't read as an attempt, so its message is unknown and not failed.

**3. A filter's line that's cut off after an inner parenthesis is shown as a delivery.** Run `tmp/main <(head -c 1067 examples/postfix.log)`, whose last line ends `status=sent (250 2.0.0 from MTA(smtp:[127.0.0.1]:10025)`.

- Right: 4F2A1 has reached 0 of 2. NOTES.md says that a line that's cut off before its reply's closing parenthesis is no attempt (and rules 1 and 2).
- Seen: 1 of 2, with Ann "✓ delivered" via the filter. The whole message is still unknown. The cut has to fall on just that byte.

### For the owner to decide
These follow the written rules, but could mislead. I saw each one, and none gives a warning.

Shown as delivered, though someone may not have got it:
- **A forward that keeps a copy.** Ann's own copy is `bounced`, she's then `forwarded as B2`, and Carl is `sent` under B2 with her as his `orig_to`. It's delivered, 1 of 1, and Ann has no row. The other way round, with her copy `sent` and his `bounced`, it's failed, 0 of 1, and her "delivered to mailbox" is listed as his. Should someone with an outcome of their own keep their row?
- **Words after the filter's new number,** as in Amavis's `queued as B2, but 1 DISCARD`. It's delivered, 2 of 2, with no link to B2, even when one copy was discarded and the other bounced there. A reply that ends `BOUNCE`, with no number, is delivered too.
- **Someone who is addressed twice,** with the first copy bounced and the second sent, is delivered.
- **An alias can hide a recipient.** With `nrcpt=2`, two members of one alias `sent`, and then `removed`, it's delivered, 2 of 2, though the second address was never tried.
- **With a log missing in the middle,** a deferred message gets the delivery of the next one to use its number.

Can't be found by its address, though the line gives it:
- `milter-discard:` and `milter-hold:` give an unknown message with "sender not logged" and "recipients not logged". `NOQUEUE: proxy-reject:`, and a `NOQUEUE` rejection with a `from` but no `to`, are only under `x`.

Shown as unknown, though the logs give the outcome:
- An alias that's `deferred (alias database unavailable)`, and whose member is `sent` on a retry under the same number: 1 of 2.
- `Ann@` before the filter and `ann@` after it: 1 of 2.
- Two people who are forwarded to one number with the same `orig_to`: 2 of 4.
- `status=force-expired`, which isn't read as an expiry.

Traditional times:
- Today, a message is shown as deferred on 2027-12-31 and then delivered on 2027-01-01. That's the open question in NOTES.md.
- One delivered message becomes two unknown ones if its lines are in two files and: the server is at +01:00 and only the newer file has zones; or they're from last January 8 and 9; or all of their lines are in one second, and the newer file is named first. It also does if summer time begins between NEW's first line and the line that names it.

Two small things do give a message, but not a helpful one. `cat LOG | tmp/main /dev/stdin` stops with "can't use the terminal". And `u` says that `Jan  4 10:00:00 mail last message repeated 2 times` "doesn't begin with a time such as 2027-01-05T09:14:02Z".

## 2027-01-08, a second review, at 5cbf632

The code hasn't changed, so the findings above stand, and I looked elsewhere. In the built program, I tried following links there and back, folding, `v`, editing the filter, addresses that aren't ASCII, signals, bad arguments, the program's own layout, extreme times and counts, wrong clocks, partial copies, lines that run together, and the gaps in README.md and NOTES.md that the first review left. I also ran 600 random logs in both layouts, some of their lines damaged, each with 200 random keys, clicks and pastes, on screens that were resized down to 1 by 1. Nothing panicked. Postfix's lines are again from the tickets and from memory.

A million lines under `x` or `u`, and a history of 200,000 attempts, each opened at once. Three things were slow, but not for minutes: 2,000 files took 8 seconds to load, the filter took 0.3 seconds a letter on a million messages, and a line of 50 MB of zero bytes took 3 to 7 seconds a key under `u`.

### Bugs, worst first

**4. A line that's cut off takes the status of the line that runs into it.** A full disk can leave such a line, and so can the `cat` that README.md recommends, if the older file was cut short. Here `old.log` has no newline at its end:

    Jan  4 09:00:00 mail postfix/qmgr[1]: A1: from=<may@aunt.example>, size=900, nrcpt=1 (queue active)
    Jan  4 09:00:01 mail postfix/smtp[2]: A1: to=<grandpa@oldisp.example>, relay=none, delay=1, dsn=5.4.4, st

And `new.log` is:

    Jan  4 09:00:02 mail postfix/local[3]: B2: to=<ann@home.example>, relay=local, status=sent (delivered to mailbox)
    Jan  4 09:00:03 mail postfix/qmgr[1]: A1: removed

Run `tmp/main <(cat old.log new.log)`.

- Right: May's message is unknown, 0 of 1, as it is with `tmp/main old.log new.log`, since no attempt for Grandpa succeeded (rules 1 and 2). Ann's line is either read, or reported as unreadable (rule 5).
- Seen: **May's message is delivered, 1 of 1,** with Grandpa "delivered via none" and "delivered to mailbox". Ann's message is gone, `/ann` finds nothing, and there's no warning. Unlike in bug 3, the cut can fall anywhere between the end of Grandpa's address and the `=` of his status.

**5. If one address is forwarded under two numbers, the second copy's delivery hides that the first was lost.** B2 leaves the queue with no attempt, as when it's deleted by hand.

    Jan  4 09:00:00 mail postfix/qmgr[1]: A1: from=<may@aunt.example>, size=900, nrcpt=1 (queue active)
    Jan  4 09:00:01 mail postfix/qmgr[1]: B2: from=<may@aunt.example>, size=990, nrcpt=1 (queue active)
    Jan  4 09:00:01 mail postfix/local[2]: A1: to=<family@home.example>, relay=local, status=sent (forwarded as B2)
    Jan  4 09:00:01 mail postfix/qmgr[1]: C3: from=<may@aunt.example>, size=990, nrcpt=1 (queue active)
    Jan  4 09:00:01 mail postfix/local[2]: A1: to=<family@home.example>, relay=local, status=sent (forwarded as C3)
    Jan  4 09:00:01 mail postfix/qmgr[1]: A1: removed
    Jan  4 09:00:02 mail postfix/smtp[3]: C3: to=<carl@far.example>, orig_to=<family@home.example>, relay=mx, status=sent (250 ok)
    Jan  4 09:00:02 mail postfix/qmgr[1]: C3: removed
    Jan  4 09:00:20 mail postfix/postsuper[4]: B2: removed

- Right: unknown, 1 of 2. B2 counts a recipient who was never tried, and README.md says that leaving the queue with no outcome is unknown (and rules 1, 2 and 11). The program gives that answer if line 7 has `B2` for `C3`, so that it's the other copy that's lost.
- Seen: **delivered, 1 of 1,** with no warning and no row for B2's recipient. Carl's history also has "forwarded via local → B2", though his copy was C3. Without the last line it's unknown, but still 1 of 1. This isn't the known gap in which an alias's members make up the count, since nobody has a status under B2.

### For the owner to decide
These follow the written rules, but could mislead. I saw each one, and none gives a warning unless I say so.

Shown as delivered, though someone may not have got it:
- **A filter that names no new number,** as in `relay=spamassassin, status=sent (delivered via spamassassin service)`. The message is delivered, 1 of 1, and its copy that then bounced is a separate message, with no link. README.md gives this limit, but on such a server it affects all filtered mail.
- **Two servers in one log.** HOST is ignored, so a message that's deferred on one gets the other's delivery under the same number.
- In the program's own layout, a line with a colon after its event, as in `A2 failed: to=bob@home.example`, goes under `x` and not `u`. The message stays delivered.

Shown as unknown, though the logs give the outcome:
- **Mail that leaves through a tunnel,** as with stunnel at `relay=127.0.0.1[127.0.0.1]:11125`. The far server's `250 2.0.0 Ok: queued as 4XYZ` is shown as "passed the spam filter", with a link to 4XYZ, and the message is unknown, 0 of 1. README.md's rule says so, but rule 12 says that another server's words never do that.
- **A filter that keeps its own log,** with times in whole seconds. Move the `filtered` lines of examples/mail.log to a second file, and both filtered messages are split in two, so that "Term dates" is unknown and not delivered. The overlap warning is shown, though every clock is right.
- A message that's requeued (`A1: requeued`, and then `B2: uid=105 from=<…> orig_id=A1`) stays unknown, and B2 is a separate, delivered message.
- A rejection under a number with a code of 550 but no `to` is unknown, and so is an expiry whose `deferred` lines aren't in the logs.

Other wrong impressions:
- A rejection with no code, as in `reject: mime-error …; from=<…> to=<…>`, says that "the sender was told to try again". The line doesn't say that.
- A log that begins just after a filtered message arrived, as `tail -n +5 examples/postfix.log` does, shows it twice: unknown, 0 of 2, and failed, 1 of ?.
- A last line that's cut off inside a new number, as by `head -c 2767 examples/postfix.log`, makes up a notice under 9D0. The real one, 9D0E2, is a separate message.
- A copy of a log's end, or a copy with CRLF, is read as well as the log, and adds unknown messages that never existed, despite rule 9. The overlap warning is shown.
- In the program's own layout, `to=<ann@home.example>` and `to=ann@home.example` are two people, and so is the one address `"a,b"@home.example`.
