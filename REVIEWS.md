# Reviews

## 2027-01-08, at 4484869

I drove the built program on a terminal. I tried the examples, traditional times alone, mixed and over New Year, rotated, linked, piped, CRLF and cut-off files, reused numbers, aliases, forwarding, rejections, quoted addresses, escape codes in a log, and an 8 by 4 screen. A million lines, one message with 50,000 recipients, and one with 20,000 numbers each loaded in under 2 seconds. Nothing panicked. There's no Postfix or Amavis here, so I wrote their lines from the tickets and from memory.

### Bugs, worst first

**1. A message that was rejected under a number takes the lines of a later notice or forward that reuses it.** Postfix writes no `removed` for mail that it rejects, and no `client=` or `uid=` for mail that it makes itself.

    Jan  4 09:00:00 mail postfix/smtpd[1]: B2: client=mx.aunt.example[192.0.2.7]
    Jan  4 09:00:01 mail postfix/cleanup[2]: B2: milter-reject: END-OF-MESSAGE from mx.aunt.example[192.0.2.7]: 4.7.1 Try again later; from=<may@aunt.example> to=<ann@home.example> proto=ESMTP helo=<mx>
    Jan  6 10:00:00 mail postfix/qmgr[3]: A1: from=<ann@home.example>, size=900, nrcpt=1 (queue active)
    Jan  6 10:00:01 mail postfix/smtp[4]: A1: to=<grandpa@oldisp.example>, relay=none, status=bounced (Host not found)
    Jan  6 10:00:01 mail postfix/cleanup[2]: B2: message-id=<notice@home.example>
    Jan  6 10:00:01 mail postfix/qmgr[3]: B2: from=<>, size=2900, nrcpt=1 (queue active)
    Jan  6 10:00:01 mail postfix/bounce[5]: A1: sender non-delivery notification: B2
    Jan  6 10:00:02 mail postfix/local[6]: B2: to=<ann@home.example>, relay=local, status=sent (delivered to mailbox)
    Jan  6 10:00:02 mail postfix/qmgr[3]: B2: removed

- Right: May's message has just lines 1 and 2, and the notice is delivered, 1 of 1. SPEC.md says that a number reused after a message has left starts a new history (and rule 3). NOTES.md says that a number never expires, but the only cost that it and README.md give is for a missing log, and none is missing here.
- Seen: May's message also has lines 5 and 6, and is titled `<notice@home.example>`. The notice is unknown, 1 of ?. There's no warning. A forward that reuses the number is likewise unknown, though it arrived.
- Worse: with `deferred` on line 4 and `sender delay notification` on line 7, **May's message, which was never accepted, is delivered, 1 of 1.** It should be unknown.

**2. A sender's quoted address can put a rejection under other people's names.**

    Jan  4 09:00:00 mail postfix/smtpd[1]: NOQUEUE: reject: RCPT from x.example[192.0.2.9]: 554 5.7.1 Denied; from=<"a; from=<may@aunt.example> to=<ann@home.example>"@x.example> to=<bob@home.example> proto=ESMTP helo=<x>

- Right: a failed message from the address at x.example to Bob. The address is a legal one, and any stranger can choose it.
- Seen: a failed message from may@aunt.example to ann@home.example, and `/bob` finds nothing.
- Similarly, `A1: to=<"a, status=b"@far.example>, relay=mx, status=bounced (550 no)` isn't read as an attempt, so its message is unknown and not failed.

**3. A filter's line that's cut off after an inner parenthesis is shown as a delivery.** Run `tmp/main <(head -c 1067 examples/postfix.log)`, whose last line ends `status=sent (250 2.0.0 from MTA(smtp:[127.0.0.1]:10025)`.

- Right: 4F2A1 has reached 0 of 2. NOTES.md says that a line that's cut off before its reply's closing parenthesis is no attempt (and rules 1 and 2).
- Seen: 1 of 2, with Ann "✓ delivered" via the filter. The whole message is still unknown. The cut has to fall on just that byte.

### For the owner to decide
These follow the written rules, but could mislead. I saw each one, and none gives a warning.

Shown as delivered, though someone may not have got it:
- **A forward that keeps a copy.** Ann's own copy is `bounced`, she's then `forwarded as B2`, and Carl is `sent` under B2 with her as his `orig_to`. It's delivered, 1 of 1, and Ann has no row. The other way round, with her copy `sent` and his `bounced`, it's failed, 0 of 1, and her "delivered to mailbox" is listed as his. Should someone with an outcome of their own keep their row?
- **Words after the filter's new number,** as in Amavis's `queued as B2, but 1 DISCARD`. It's delivered, 2 of 2, with no link to B2, even when one copy was discarded and the other bounced there. A reply that ends `BOUNCE`, with no number, is delivered too.
- **Someone who is addressed twice,** with the first copy bounced and the second sent, is delivered.
- **An alias can hide a recipient.** With `nrcpt=2`, two members of one alias `sent`, and then `removed`, it's delivered, 2 of 2, though the second address was never tried.
- **With a log missing in the middle,** a deferred message gets the delivery of the next one to use its number.

Can't be found by its address, though the line gives it:
- `milter-discard:` and `milter-hold:` give an unknown message with "sender not logged" and "recipients not logged". `NOQUEUE: proxy-reject:`, and a `NOQUEUE` rejection with a `from` but no `to`, are only under `x`.

Shown as unknown, though the logs give the outcome:
- An alias that's `deferred (alias database unavailable)`, and whose member is `sent` on a retry under the same number: 1 of 2.
- `Ann@` before the filter and `ann@` after it: 1 of 2.
- Two people who are forwarded to one number with the same `orig_to`: 2 of 4.
- `status=force-expired`, which isn't read as an expiry.

Traditional times:
- Today, a message is shown as deferred on 2027-12-31 and then delivered on 2027-01-01. That's the open question in NOTES.md.
- One delivered message becomes two unknown ones if its lines are in two files and: the server is at +01:00 and only the newer file has zones; or they're from last January 8 and 9; or all of their lines are in one second, and the newer file is named first. It also does if summer time begins between NEW's first line and the line that names it.

Two small things do give a message, but not a helpful one. `cat LOG | tmp/main /dev/stdin` stops with "can't use the terminal". And `u` says that `Jan  4 10:00:00 mail last message repeated 2 times` "doesn't begin with a time such as 2027-01-05T09:14:02Z".
