// Which email addresses reach the same person.
import unicode

// Two addresses are one mailbox if they match, ignoring case and everything from the first "+" up
// to the "@". The result is only for comparing, since mail and signing in use the whole address.
pub fn mailbox_of(email: Str) -> Text {
  (local_part, some(domain)) = email.cut('@') else panic("every account's address has an @")
  unicode.fold_simple("{local_part.cut('+').0}@{domain}")
}

expect mailbox_of("Ann+a+b@Example.com") == "ann@example.com"
expect mailbox_of("ÉVA+1@MÜLLER.example") == mailbox_of("éva@müller.example")
expect mailbox_of("ΝΙΚΟΣ@example.com") == mailbox_of("νικος@example.com")
expect mailbox_of("+a@example.com") == mailbox_of("+b@example.com")
expect mailbox_of("a.nn-2@example.com") == "a.nn-2@example.com"
