// Logs that mix the two layouts, or have lines that depart from them.
import ../assembled { outcomes }
import ../histories
import ../merging
import ../samples { discarded_and_expired, example, january_8, log_of, merged, postfix_log }
import ../screens { down, listed, opened, overlap_words }

test "a delivery counts when its line repeats a field that the layout doesn't have" {
  log = log_of(["A received from=may to=ann", "A delivered to=ann tag=a tag=b", "A removed"])
  expect outcomes(histories.assemble(log.lines)) == [:delivered]
}

// ---- Both layouts together ----

test "beside a log in the program's own layout, Postfix's adds its messages and changes none" {
  (own, added) = (example(), postfix_log(discarded_and_expired))
  both = merging.merge([own, added])

  // By their true times, the two that it adds are the third and the fifth from the top.
  (had, new) = (listed(own), listed(added))
  expect listed(both)[..18] == had[..4] + new[..2] + had[4..6] + new[2..] + had[6..14]
  (row, moved_to) = each((0, 0), (1, 1), (2, 3), (3, 5), (4, 6), (5, 7), (6, 8))
  page = opened(both, "{down.repeat(moved_to)}\r")
  expect page.filter(text => text != overlap_words) == opened(own, "{down.repeat(row)}\r")
}

test "a message with any Postfix line but removed needs a count, and keeps its own subject" {
  (added, badge, total) = each(
    ("", "✓ delivered", "1"),
    ("cleanup[812]: A1: message-id=<lake@aunt.example>", "? unknown  ", "?"),
    (
      "qmgr[812]: A1: from=<may@aunt.example>, size=900, nrcpt=1 (queue active)",
      "✓ delivered",
      "1",
    ),
  )
  text = """
    2027-01-04T09:00:00Z A1 received from=may@aunt.example to=ann@home.example subject=Photos
    2027-01-04T09:00:01Z A1 delivered to=ann@home.example
    {if added.is_empty() { "" } else { "2027-01-04T09:00:01Z mail postfix/{added}" }}
    2027-01-04T09:00:02Z mail postfix/qmgr[812]: A1: removed
    """
  log = merged([text])
  expect listed(log) == [
    "{badge}  may@aunt.example → ann@home.example",
    "  1 of {total}     2027-01-04 09:00:00  Photos",
  ]
  expect opened(log).last() is some(link) and link.ends_with("lines, left the queue")
}

// ---- Lines that run together ----

test "a line that's cut short is unreadable, and doesn't take the status of one that runs into it" {
  minute = each("Jan  4 09:00", "2027-01-04T09:00")
  zone = if minute.starts_with("Jan") { "" } else { "Z" }
  cut_short = each(
    "to=<grandpa@oldisp.example>, relay=none, dsn=5.4.4, st",
    "to=<grandpa@old",
    "to=<grandpa@oldisp.example>, relay=127.0.0.1[127.0.0.1]:10024, status=sent (250 2.0",
  )
  text = """
    {minute}:00{zone} mail postfix/qmgr[1]: A1: from=<may@aunt.example>, size=900, nrcpt=1 (queue active)
    {minute}:01{zone} mail postfix/smtp[2]: A1: {cut_short}{minute}:02{zone} mail postfix/local[3]: B2: to=<ann@home.example>, relay=local, status=sent (delivered to mailbox)
    {minute}:03{zone} mail postfix/qmgr[1]: A1: removed
    """
  log = merged([text], january_8)
  expect listed(log) == [
    "? unknown    may@aunt.example → (recipients not logged)",
    "  0 of 1     2027-01-04 09:00:00  (no subject)",
    "1 line couldn't be read, so a history may be incomplete.",
  ]
  expect opened(log, "u")[1] == "0.log:2: it was cut short, and another line ran into it"
}

const cut_in_virtual = """
  09:00:00 qmgr A1: from=<may@aunt.example>, size=900, nrcpt=1 (queue active)
  09:00:01 virtual A1: to=<bob@home.example>, relay=virtual, status=bounced (mailbox is f2027-01-04T09:00:02Z mail postfix/local[812]: B2: to=<ann@home.example>, relay=local, status=sent (delivered to mailbox)
  09:00:03 qmgr A1: removed
  """

// README.md gives this as a limit.
test "a cut inside a reply from virtual goes unnoticed, unlike one in a reply from local" {
  expect listed(postfix_log(cut_in_virtual)) == [
    "✗ failed     may@aunt.example → bob@home.example",
    "  0 of 1     2027-01-04 09:00:00  (no subject)",
  ]

  from_local = postfix_log(cut_in_virtual.replace("relay=virtual", "relay=local"))
  expect listed(from_local) == [
    "? unknown    may@aunt.example → (recipients not logged)",
    "  0 of 1     2027-01-04 09:00:00  (no subject)",
    "1 line couldn't be read, so a history may be incomplete.",
  ]
  expect opened(from_local, "u")[1] == "mail.log:2: it was cut short, and another line ran into it"
}
