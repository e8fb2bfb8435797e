// The lemmas behind the claims on `assemble`.
part of histories

proof fn delivery_is_logged(lines: [Line], found: Message) {
  require evidence.has_logged_origin(lines, found)
  require evidence.misses_no_addressee(lines, found)
  require evidence.has_only_logged_attempts(lines, found)
  require evidence.misses_no_last_attempt(lines, found)
  claim if found.outcome() is :delivered { evidence.reached_everyone(lines, found) }

  prove every address, recipient in found.recipients {
    if recipient.attempts.last() is some(last) and last.result is :delivered {
      evidence.ends_in(lines, found, address, :delivered)
    }
  }
}

proof fn failure_is_logged(lines: [Line], found: Message) {
  require evidence.has_only_logged_attempts(lines, found)
  require evidence.misses_no_last_attempt(lines, found)
  claim (found.outcome() is :failed) == evidence.was_refused(lines, found)

  prove every address, recipient in found.recipients {
    (recipient.attempts.last()?.result == :failed)
        == evidence.ends_in(lines, found, address, :failed)
      and (recipient.attempts.last()?.result == :blocked)
        == evidence.ends_in(lines, found, address, :blocked)
  }
}
